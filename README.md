# catchments

Draws exact nearest-office regions under city-block distance, including whole areas of ties, and
shows who must travel farther when an office closes.

## Running it
`stet build` writes the program to tmp/main.

    files="example/offices.csv example/population.csv"
    tmp/main report $files --area 0,0,40,26 --close Downtown --open Harbor,35,22
    tmp/main moves $files --area 0,0,40,26 --close Downtown
    tmp/main map $files --area 0,0,40,26 --close Downtown > tmp/map.svg
    tmp/main regions example/offices.csv --area 0,0,40,26

| Command | Prints |
|-|-|
| `report` | Each office's population. For each proposal, the people reassigned, their extra travel and the worst-served populated point |
| `moves` | CSV: each point that a proposal reassigns, with its trip before and after |
| `map` | SVG: the regions, with ties hatched, and the people, colored if they'd move |
| `regions` | CSV: each region's exact polygon and area, and its ties and spurs, as well-known text (WKT) |

The offices file is CSV with the columns `name,x,y`, and the population file has `x,y,people`.
`--area` is WEST,SOUTH,EAST,NORTH. Coordinates are whole numbers within a billion of 0, in any unit,
and a point has at most ten billion people.

`--close NAME` and `--open NAME,X,Y` each make a proposal, which is compared by itself with today's
offices. `report` and `moves` take several. `map` and `regions` show today, or one proposal.

It exits with 2 for bad input, before printing anything, and with 3 if output is lost.

## Ties
Two offices on an exact diagonal are equally near over whole areas. Such an area is part of the
region of the office listed first, and is also shown as a *tie*, with the other offices' names. That
office can also win a line with no width between two other regions, which is shown as a *spur*.

1,200 offices and a million points take a second or two. Ties multiply if many offices share one
diagonal: 300 on the same one make 56 MB of `regions`, and 1,000 make 2 GB.

## What's proved
For any offices and populated points, once they've been read:
- Each point belongs to exactly one nearest open office, with ties going to the one listed first.
  That holds today and after each proposal.
- Each region's population is that of its points, and they add up to the total.
- Closing an office reassigns all of its people and nobody else, and shortens nobody's trip.
- Opening an office moves people only to it, and only for a shorter trip.
- A proposal's list of moves has just the points whose office changes, and its total extra travel is
  the change in everyone's travel.
- The worst-served point is a populated one, and no trip is longer than its own.

## What's only tested
- The polygons, ties and spurs. They're compared with direct measurement in every part of the area
  and along the borders, for every layout of three offices on a small grid and for generated ones.
- Reading the input, and all printing and drawing, including the report's counts of people moved,
  its averages and its rows for each office. The report's totals and the list of moves are compared
  with a slow model.
