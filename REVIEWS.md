# Reviews

## 2027-01-07, at 489688c
I found no wrong figure in `report`, `moves` or `regions`, and no crash. There are two small bugs in
`map`. I had no way to render SVG, so both are read from the file's shapes and their order.

### What I tried
- 18,000 small, tie-heavy layouts against a model of my own, with offices outside the area and on
  shared sites, under closures, openings and plans. I compared every figure of `report --round`,
  every move, and the polygons, ties and spurs, on their borders too. Each map was well-formed XML.
- `--round` at and past its limits, in odd spellings, given twice, and with the other commands.
- Odd files: byte-order marks, CR and CRLF, other encodings, blank lines, extra columns, a file
  joined to itself, thousands separators, and names that look like formulas, markup or options.
  12,000 runs on randomly damaged files all ended with 0, or with 2 and nothing printed.
- A million points with 1,200 offices at random, on a ring, a line or one site: `report` takes about
  1.2 s. Moving every office takes 1.4 s, or 3 s for `map`. Weighing all 1,200 closures in one run
  takes 54 s. With 20,000 offices, `report`, `regions` and `map` each take about 15 s.

### Bugs, worst first
**1. Closing one of two offices at a site can hide the one that stays open.**

    printf 'name,x,y\nWest,2,5\nCenter,6,5\nAnnex,6,5\n' > offices.csv
    printf 'x,y,people\n7,5,1200\n' > people.csv
    tmp/main map offices.csv people.csv --area 0,0,20,10 --close Annex

- Right: the map shows an open office at (6, 5). NOTES.md lets offices share a site, and Center
  stays open and serves all 1,200 people.
- Seen: Annex's opaque "closed" mark is drawn exactly over Center's, at `translate(328 330)`, and
  "Annex (closed)" is printed over "Center". So the site looks shut. A plan that closes or moves Annex
  does the same. With `--close Center`, it's the closed mark that's hidden, and "Annex" is printed
  over "Center (closed)".

**2. In a long, thin area with many points, the map shows no people.** Few users will meet this.

    printf 'name,x,y\nA,0,0\nB,60000,0\n' > offices.csv
    awk 'BEGIN { print "x,y,people"; for (x = 0; x < 100000; x++) print x ",0,5" }' > people.csv
    tmp/main map offices.csv people.csv --area 0,0,100000,1 --close B

- Right: the people are drawn, and those who travel farther are red, as README.md says of `map`.
- Seen: all 100,000 dots have `r='0'`, which SVG doesn't draw. With as many points in an area of
  1,000,000 by 100, they have a radius of 0.01 pixels.

### For the owner to decide
- **`--round` doesn't always give the nearest multiple, and the table doesn't say so.** This is
  NOTES.md's open question, and it comes up in ordinary use. In example/, `--round 10` shows Eastgate's
  6,905 as 6,900, though the ticket has a half going up. `--round 10000` shows Mill Road's 4,491 as
  10,000, though the ticket has a count that rounds to nothing as 0. In a table of 1,200 offices, 4
  to 13 rows went the other way, for N of 100, 1,000 and 10,000. The column does add up, as SPEC.md
  asks. But a reader who checks a row against a proposal's exact "Serves today" will see a mistake.
  If adding up wins, should the line below the Total say so?
- **Two stray quotes in an ignored column drop people without a warning.** With the columns
  `x,y,people,note`, the rows `1,1,5,town`, `2,2,7,"` and `3,3,9,"` give a Total of 12, not 21. It's
  valid CSV, since the ditto marks make the last row part of a note. Should a cell that runs over
  several lines be refused?
- **A file that's cut short in its last number is accepted.** `20,10,20` cut to `20,10,2` counts 2
  people. Only requiring a final newline would catch it, and that would refuse some good files.
- **A bad `--round` is overlooked if a good one follows,** as in `--round 0 --round 5`. NOTES.md says
  so, and the table names the N that was used.
