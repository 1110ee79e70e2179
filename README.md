# catchments

This command is for an agency that's reviewing where its offices stand. It works out which office is
nearest to each populated point, and shows who would have to travel farther if an office closed. It
can also weigh a new office or a whole plan of changes, and draw each office's exact region.

A trip is measured in city blocks, which is its east-west distance plus its north-south distance. If
two offices are equally near, people use the one that's listed first.

## Closing one office
You need two CSV files. The first gives each office's name and position. This is example/offices.csv:

    name,x,y
    Downtown,12,12
    Mill Road,22,20
    Eastgate,32,10
    Riverside,6,4
    Hillcrest,4,22

The second says how many people live at each point. example/population.csv begins like this:

    x,y,people
    5,1,17
    11,1,63
    14,1,63

x grows to the east and y to the north, in any unit that you like. From the project's folder, build
the program, and ask what would happen if Downtown closed. `--area` gives the west, south, east and
north edges of the service area.

    stet build
    tmp/main report example/offices.csv example/population.csv --area 0,0,40,26 --close Downtown

It prints this report:

    Today
    Worst served: 29 people at (23, 1), 18 from Eastgate

    Office     Position  People  Average trip
    Downtown   (12, 12)   9,583          5.97
    Mill Road  (22, 20)   4,491          6.35
    Eastgate   (32, 10)   6,905          6.15
    Riverside  (6, 4)     1,988          6.28
    Hillcrest  (4, 22)    2,386          4.87
    Total                25,353          6.01

    Close Downtown
    Reassigned: 9,583 people
    Traveling farther: 8,605 people
    Extra travel: 54,712 in all, 5.71 on average, 0 to 12 each
    Hardest hit: 107 people at (20, 7), 15 from Mill Road, up from 13
    Worst served: 29 people at (23, 1), 18 from Eastgate

    To         People  Extra travel  Serves today  Would serve
    Mill Road   3,484        19,870         4,491        7,975
    Riverside   4,738        29,578         1,988        6,726
    Hillcrest   1,361         5,264         2,386        3,747

The first half shows how things stand today. Downtown is the nearest office for 9,583 people, whose
average trip is 5.97 units. The *worst served* have the longest trip of anyone.

The second half shows what the closure would change.
- All 9,583 of Downtown's people are *reassigned*, which means that their office changes.
- Of those, 8,605 travel farther. The rest have another office that's just as near.
- *Extra travel* adds up how much longer their trips get, one way. That's 54,712 units in all, and
  between 0 and 12 for each person. A saving would be negative.
- The *hardest hit* have the longest new trip of those whose trip grows.
- The table shows where Downtown's people go. Riverside takes 4,738 of them, so it would serve 6,726
  people in place of 1,988.

[What's proved](#whats-proved) includes that everyone goes to their nearest office, that nobody is
lost or counted twice, that a closure reassigns only that office's people, and that the regions are
exact. Reading the files, and printing and drawing the results, are [only tested](#whats-only-tested).

## Commands and proposals
| Command | What it prints |
|-|-|
| `report` | It prints each office's population, and then what each proposal would change, as above. |
| `moves` | It lists each point that a proposal affects as CSV, with its trip before and after. |
| `map` | It draws the regions as SVG, with ties hatched, and colors the people who'd be affected. |
| `regions` | It lists each region's exact polygon and area as CSV, with its ties and spurs. Shapes are in well-known text (WKT). It takes no population file. |

`--close NAME`, `--open NAME,X,Y` and `--plan FILE` each make a proposal, which is compared by itself
with today's offices. `report` and `moves` take several, in any mix, and list one twice if it's given
twice. `map` and `regions` show today, or one proposal.

    files="example/offices.csv example/population.csv"
    tmp/main report $files --area 0,0,40,26 --close Downtown --open Harbor,35,22
    tmp/main moves $files --area 0,0,40,26 --plan example/plan.csv
    tmp/main map $files --area 0,0,40,26 --close Downtown > tmp/map.svg
    tmp/main regions example/offices.csv --area 0,0,40,26

People are *affected* if their office or their trip's length changes, and extra travel is summed and
averaged over them. In `--open`, the last two numbers are the position, so a name may end in a comma
and digits. The new office is listed last, so it wins no ties.

The program exits with 2 for bad input, before printing anything, and with 3 if output can't be
written. A closed pipe, as with `| head`, ends it quietly with 141.

## The files
Coordinates and counts are whole numbers. Rows for the same point are added together, and a point with
no people is ignored. A file needs no final newline.

In every file, a row is one line. A cell with a line break is refused, even in the header or an
ignored column, and the message names the file and the line where the cell starts. So a ditto mark,
which would open a quoted cell, has to be written `""""`.

## Plans
A plan is a CSV file of changes that all happen at once. This is example/plan.csv:

    action,name,x,y
    close,Downtown,,
    move,Riverside,10,8
    open,Harbor,35,22

- `close` names one of today's offices, and leaves x and y blank.
- `move` names one of today's offices, and gives its new site, which may be where it stands. The office
  keeps its place in the list.
- `open` gives a name that isn't used today, and a site. New offices are listed last, in the plan's
  order.

An action may be in any case. A plan needs at least one row, has at most one for each office, and has
to leave an office. Its title is `Plan` and the file as typed, which is refused if it's blank or has a
control character anywhere.

A plan's report also counts the people who keep their office with a different trip, and those who
travel less. Its table has each office that the plan names or that gains or loses people. Its map
outlines the former region of each closed or moved office, and marks the sites that they leave.

## Rounding for publication
`report --round N` shows the People column of today's table in multiples of N, and says so below the
Total. Averages still come from the exact counts, and the "Worst served" line and every proposal stay
exact. The other commands refuse `--round`.

Each figure goes to the nearest multiple, with a half going up, except that the offices always add up
to the Total. If they wouldn't, the fewest offices go the other way, starting with those nearest to
halfway. So three offices of 140, rounded to 100, show as 200, 100 and 100, with a Total of 400.

## Ties
Two offices on an exact diagonal are equally near over whole areas. Such an area is part of the
region of the office listed first, and is also shown as a *tie*, with the other offices' names. That
office can also win a line with no width between two other regions, which is shown as a *spur*.

## The map
An open office's mark is a dark square, and a site that's been left is a white one with a red border.
People who live at an office's site show as a small dot of their color inside its mark. A site
looks open as long as any office there is.

With more than 60 offices today, marks are smaller, and only the offices that the proposal closes,
moves or opens are labeled. On any map, those have first choice of where their labels go.

A label goes above its mark if it can. To keep clear of other labels and marks, it may go below,
beside, or farther off with a line to its mark. If it has no room there that's clear of the other
labels, it's left out. Every office keeps a mark, which shows its whole label on hover, along with
those of any marks that it covers.

All text is inside the picture. If a label or a heading is too wide for it, the name is shortened
with "…", but never a position, "(closed)" or "(moved)".

## Limits
- **Numbers.** Coordinates are within a billion of 0, and a point has at most ten billion people. The
  N of `--round` is a whole number from 1 to a billion.
- **Time.** A run with 1,200 offices and a million points takes a second or two. A plan of a hundred
  changes takes about as long as a closure.
- **Offices on one diagonal.** Their ties multiply, so 300 of them make 56 MB of `regions`, and 1,000
  make 2 GB. That takes 3 GB of memory, or about 4.4 GB if they're shuffled, and over 5 GB for `map`.
  `report` and `moves` aren't affected.
- **Dots on the map.** They aren't merged, so a map of over half a million points may not open. In a
  very long, thin area, they can be too small to see.
- **Text on the map.** The viewer chooses the font, so widths are estimated. A digit, a space, one of
  `.,:-()/_'` or a letter from a to z other than m and w counts as 0.75 of the font's size, and any
  other character as 1.25. That's enough for bold DejaVu Sans, a wide font. Text can still run over in
  a wider font, or if it's mostly of characters that are wider than that, such as Щ or ‰.

## What's proved
`stet prove` shows that these rules hold for any input, in every run that finishes. That a run doesn't
crash is only tested.

**The population.** These rules start from the file's rows, once they've been parsed.
- Each populated point is listed once, with the people of all its rows, and an empty one is left out.
  Together the points hold everyone in the rows.
- A parsed row is refused only if it's outside the area, or takes its point past ten billion people.

**Who goes where.** These hold for any offices and populated points.
- Each point belongs to exactly one nearest open office, with ties going to the one listed first.
  That holds today and after each proposal.
- Each region's population is that of its points, and they add up to the total.
- Any office can be closed, unless it's the only one, and the one that closes has the name that was
  given. The rule for comparing names, and that no two offices share a name, are only tested.
- A closure reassigns all of that office's people and nobody else, and shortens nobody's trip.
- Opening an office moves people only to it, and only for a shorter trip.
- Once a plan has been read, it gives everyone the office and trip that editing the list by hand would.
- People whose office a plan leaves alone never travel farther, and are reassigned only to a new or
  moved office.
- Each office's gains and losses under a plan are the people reassigned to it and from it. Today's
  people plus gains less losses is what it would serve, and those figures add up to the total.
- The points that are found for `moves` to list are exactly those that are affected, and their extra
  travel is the change in everyone's travel.
- The hardest-hit point has the longest new trip of those that grow. If no trip grows, there's none.
- The worst-served point is a populated one, and no trip is longer than its own.

**Rounding.** These cover the step from the offices' exact counts to the column's figures.
- Every figure is a multiple of N, and is less than N from its count.
- The Total is the nearest multiple to the true total, with a half going up, and the offices add up
  to it.
- Every office is at its nearest multiple too, whenever those add up to the Total. Otherwise, which
  offices go the other way, and that they're as few as can be, is only tested.

**The regions.** These hold for any offices and service area.
- Each open office has one region. Its outline goes once around all the ground that the office
  serves, and around nothing else. Every side is level, upright or at 45 degrees.
- The regions cover the area with no gap or overlap, and nothing outside it.
- Each bit of an area of ties is in exactly one tie of its region, which names just the other offices
  that are as near. No other ground is in a tie.

Those three rules cover the ground between borders. Who gets a point that's exactly on a border is
proved for the people there, but only tested for the shapes. The half-unit grid and its diagonals cut
the plane into triangles that no border crosses, and the proof compares the shapes with direct
measurement at a point inside every one. The claims are at the top of src/regions.stet, and the proofs
in src/proofs/.

**The map's labels.** These are about the boxes that are set aside for them.
- Every box is inside the space that's given to labels, and no two overlap.
- A label is added whenever one of the positions that are tried for it is found free. That a free one
  is always recognized is only tested.

## What's only tested
`stet test --scripts` runs the tests. Those of whole commands are in src/commands/, and the slow model
that they're compared with is src/model.tests.

- **Reading the input.** Tests cover parsing the files and options, keeping the offices in the file's
  order, which settles ties, and passing each row on to be counted. They also cover turning a plan's
  rows into changes, which rows and plans are refused, and that no line is taken as part of another row.
- **Printing and drawing.** Tests check that each command shows the proposal that was asked for. On
  generated inputs, they compare every line of `report` and `moves`, and the map's dots and offices,
  with the slow model. That covers the report's counts of people above each table, its averages and
  ranges, the People and Extra travel columns for a closure or an opening, which offices a table lists,
  and which of several equally bad points it names. The shapes in `regions` and `map` are compared with
  those of the offices that the proposal would leave.
- **The rounded report.** The same model checks that the table prints the rounded figures, and that
  `--round` changes no office, trip or other figure.
- **Whatever has no width.** The spurs, points exactly on a border, that an outline has no repeated
  corner, and each shape's figure for its area are compared with direct measurement. That's done for
  every layout of three offices on a small grid, and for generated ones. At the largest coordinates,
  shapes are probed at every corner and side, and compared with small layouts that have been enlarged.
- **How the map reads.** Generated maps are read back with a real font's widths. That tests that the
  labels' space is inside the picture, that text fits its box, which positions are tried, and who has
  first choice. It also tests that open sites look open, that the people at a site show, and that each
  office has its hover text.
