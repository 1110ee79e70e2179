# catchments

Draws exact nearest-office regions under city-block distance, including whole areas of ties, and
shows who must travel farther when an office closes, or under a whole plan of changes.

## Running it
`stet build` writes the program to tmp/main.

    files="example/offices.csv example/population.csv"
    tmp/main report $files --area 0,0,40,26 --close Downtown --open Harbor,35,22
    tmp/main report $files --area 0,0,40,26 --plan example/plan.csv
    tmp/main report $files --area 0,0,40,26 --round 100
    tmp/main moves $files --area 0,0,40,26 --close Downtown
    tmp/main map $files --area 0,0,40,26 --close Downtown > tmp/map.svg
    tmp/main regions example/offices.csv --area 0,0,40,26

| Command | Prints |
|-|-|
| `report` | Each office's population. For each proposal, the people reassigned, their extra travel, and the hardest-hit and worst-served points |
| `moves` | CSV: each point that a proposal affects, with its trip before and after |
| `map` | SVG: the regions, with ties hatched, and the people, colored if they'd be affected |
| `regions` | CSV: each region's exact polygon and area, and its ties and spurs, as well-known text (WKT) |

The offices file is CSV with the columns `name,x,y`, and the population file has `x,y,people`.
`--area` is WEST,SOUTH,EAST,NORTH. Coordinates are whole numbers within a billion of 0, in any unit,
and a point has at most ten billion people. Rows for the same point are added together, and a point
with no people is ignored. A file needs no final newline.

In every file, a row is one line. A cell with a line break is refused, even in the header or an
ignored column, and the message names the file and the line where the cell starts. So a ditto mark,
which would open a quoted cell, has to be written `""""`.

`--close NAME`, `--open NAME,X,Y` and `--plan FILE` each make a proposal, which is compared by itself
with today's offices. `report` and `moves` take several, in any mix. `map` and `regions` show today,
or one proposal. A proposal that's given twice is listed twice.

In `--open`, the last two numbers are the position, so a name may end in a comma and digits. The new
office is listed last, so it wins no ties.

People are *reassigned* if their office changes, and *affected* if their office or their trip's
length does. Extra travel is one way, is summed over the affected, and is negative for a saving. The
*hardest hit* have the longest new trip of those whose trip grows.

It exits with 2 for bad input, before printing anything, and with 3 if output can't be written. A
closed pipe, as with `| head`, ends it quietly with 141.

## Rounding for publication
`report --round N` shows the People column of today's table in multiples of N, and says so below the
Total. N is a whole number from 1 to a billion. Averages still come from the exact counts, and the
"Worst served" line and every proposal stay exact. The other commands refuse `--round`.

Each figure goes to the nearest multiple, with a half going up, except that the offices always add up
to the Total. If they wouldn't, the fewest offices go the other way, starting with those nearest to
halfway. So three offices of 140, rounded to 100, show as 200, 100 and 100, with a Total of 400.

## Plans
A plan's changes all happen at once. Its file is CSV with the columns `action,name,x,y`.

| Action, in any case | Name | x and y |
|-|-|-|
| `close` | One of today's offices | Blank |
| `move` | One of today's offices, which keeps its place in the list | Its new site, or where it stands |
| `open` | A name not used today. New offices are listed last, in the plan's order | Its site |

A plan needs at least one row, has at most one for each office, and has to leave an office. Its title
is `Plan` and the file as typed, which has to be fit to be an office's name.

Its report also counts the people who keep their office with a different trip, and those who travel
less. A table has each office that it names or that gains or loses people. Its map outlines the former
region of each closed or moved office, and marks the sites that they leave.

With 1,200 offices and a million points, a plan of a hundred changes takes about as long as a closure.

## The map
An open office's mark is a dark square, and a site that's been left is a white one with a red border.
People who live at an office's site show as a small dot of their color inside its mark. A site
looks open as long as any office there is.

With more than 60 offices today, marks are smaller, and only the offices that the proposal closes,
moves or opens are labeled. On any map, those have first choice of where their labels go.

A label goes above its mark if it can. To keep clear of other labels and marks, it may go below,
beside, or farther off with a line to its mark. If it has no room there that's clear of the other
labels, it's left out. Every office keeps a mark, which shows its whole label on hover, along with
those of any marks that it covers.

All text is inside the picture. If a label or a heading is too wide for it, the name is shortened
with "…", but never a position, "(closed)" or "(moved)".

The viewer chooses the font, so widths are estimated. A digit, a space, one of `.,:-()/_'` or a
letter from a to z other than m and w counts as 0.75 of the font's size, and any other character as
1.25. That's enough for bold DejaVu Sans, a wide font. Text can still run over in a wider font, or
if it's mostly of characters that are wider than that, such as Щ or ‰.

Dots aren't merged, so a map of over half a million points may not open. In a very long, thin area,
they can be too small to see.

## Ties
Two offices on an exact diagonal are equally near over whole areas. Such an area is part of the
region of the office listed first, and is also shown as a *tie*, with the other offices' names. That
office can also win a line with no width between two other regions, which is shown as a *spur*.

1,200 offices and a million points take a second or two. Ties multiply if many offices share one
diagonal: 300 on the same one make 56 MB of `regions`, and 1,000 make 2 GB. That takes 3 GB of
memory, or about 4.4 GB if they're shuffled, and over 5 GB for `map`. `report` and `moves` aren't
affected.

## What's proved
These hold for any input, in every run that finishes. That a run doesn't crash is only tested.

**The population,** from the file's rows once they've been parsed:
- Each populated point is listed once, with the people of all its rows, and an empty one is left out.
  Together the points hold everyone in the rows.
- A parsed row is refused only if it's outside the area, or takes its point past ten billion people.

**Who goes where,** for any offices and populated points:
- Each point belongs to exactly one nearest open office, with ties going to the one listed first.
  That holds today and after each proposal.
- Each region's population is that of its points, and they add up to the total.
- Any office can be closed, unless it's the only one, and the one that closes has the name that was
  given. The rule for comparing names, and that no two offices share a name, are only tested.
- A closure reassigns all of that office's people and nobody else, and shortens nobody's trip.
- Opening an office moves people only to it, and only for a shorter trip.
- Once a plan has been read, it gives everyone the office and trip that editing the list by hand would.
- People whose office a plan leaves alone never travel farther, and are reassigned only to a new or
  moved office.
- Each office's gains and losses under a plan are the people reassigned to it and from it. Today's
  people plus gains less losses is what it would serve, and those figures add up to the total.
- A proposal's list for `moves` has exactly the points that are affected, and its total extra travel is
  the change in everyone's travel.
- The hardest-hit point has the longest new trip of those that grow. If no trip grows, there's none.
- The worst-served point is a populated one, and no trip is longer than its own.

**Rounding,** from the offices' exact counts to the column's figures:
- Every figure is a multiple of N, and is less than N from its count.
- The Total is the nearest multiple to the true total, with a half going up, and the offices add up
  to it.
- Every office is at its nearest multiple too, whenever those add up to the Total. Otherwise, which
  offices go the other way, and that they're as few as can be, is only tested.

**The regions,** for any offices and service area:
- Each open office has one region. Its outline goes once around all the ground that the office
  serves, and around nothing else. Every side is level, upright or at 45 degrees.
- The regions cover the area with no gap or overlap, and nothing outside it.
- Each bit of an area of ties is in exactly one tie of its region, which names just the other offices
  that are as near. No other ground is in a tie.

Those three rules cover the ground between borders. Who gets a point that's exactly on a border is
proved for the people there, but only tested for the shapes. The half-unit grid and its diagonals cut
the plane into triangles that no border crosses, and the proof compares the shapes with direct
measurement at a point inside every one. The claims are at the top of src/regions.stet, and the proofs
in src/proofs/.

**The map's labels,** as the boxes that are set aside for them:
- Every box is inside the space that's given to labels, and no two overlap.
- A label is added whenever one of the positions that are tried for it is found free. That a free one
  is always recognized is only tested.

## What's only tested
- That the labels' space is inside the picture, that text fits its box, which positions are tried, and who
  has first choice. Generated maps are read back with a real font's widths. They also test that open
  sites look open, that the people at a site show, and that each office has its hover text.
- Whatever has no width: the spurs, points exactly on a border, and that an outline has no repeated
  corner. So is each shape's figure for its area. They're compared with direct measurement for every
  layout of three offices on a small grid, and for generated ones. At the largest coordinates, shapes
  are probed at every corner and side, and compared with small layouts that have been enlarged.
- Parsing the files and options, keeping the offices in the file's order, which settles ties, and
  passing each row on to be counted. That includes turning a plan's rows into changes, which rows
  and plans are refused, and that no line is taken as part of another row.
- That the table prints the rounded figures, and that `--round` changes no office, trip or other
  figure. Whole reports are compared with a slow model.
- That each command shows the proposal that was asked for, and all printing and drawing. That
  includes the report's counts of people above each table, its averages and ranges, the People and
  Extra travel columns for a closure or an opening, which offices a table lists, and which of several
  equally bad points it names. On generated inputs, every line of `report` and every move is compared
  with a slow model. So are the map's dots and offices. The shapes in `regions` and `map` are compared
  with those of the offices that the proposal would leave.
