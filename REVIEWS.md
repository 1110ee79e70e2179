# Reviews

## 2027-01-07, at 489688c
I found no wrong figure in `report`, `moves` or `regions`, and no crash. There are two small bugs in
`map`. I had no way to render SVG, so both are read from the file's shapes and their order.

### What I tried
- 18,000 small, tie-heavy layouts against a model of my own, with offices outside the area and on
  shared sites, under closures, openings and plans. I compared every figure of `report --round`,
  every move, and the polygons, ties and spurs, on their borders too. Each map was well-formed XML.
- `--round` at and past its limits, in odd spellings, given twice, and with the other commands.
- Odd files: byte-order marks, CR and CRLF, other encodings, blank lines, extra columns, a file
  joined to itself, thousands separators, and names that look like formulas, markup or options.
  12,000 runs on randomly damaged files all ended with 0, or with 2 and nothing printed.
- A million points with 1,200 offices at random, on a ring, a line or one site: `report` takes about
  1.2 s. Moving every office takes 1.4 s, or 3 s for `map`. Weighing all 1,200 closures in one run
  takes 54 s. With 20,000 offices, `report`, `regions` and `map` each take about 15 s.

### Bugs, worst first
**1. Closing one of two offices at a site can hide the one that stays open.**

    printf 'name,x,y\nWest,2,5\nCenter,6,5\nAnnex,6,5\n' > offices.csv
    printf 'x,y,people\n7,5,1200\n' > people.csv
    tmp/main map offices.csv people.csv --area 0,0,20,10 --close Annex

- Right: the map shows an open office at (6, 5). NOTES.md lets offices share a site, and Center
  stays open and serves all 1,200 people.
- Seen: Annex's opaque "closed" mark is drawn exactly over Center's, at `translate(328 330)`, and
  "Annex (closed)" is printed over "Center". So the site looks shut. A plan that closes or moves Annex
  does the same. With `--close Center`, it's the closed mark that's hidden, and "Annex" is printed
  over "Center (closed)".

**2. In a long, thin area with many points, the map shows no people.** Few users will meet this.

    printf 'name,x,y\nA,0,0\nB,60000,0\n' > offices.csv
    awk 'BEGIN { print "x,y,people"; for (x = 0; x < 100000; x++) print x ",0,5" }' > people.csv
    tmp/main map offices.csv people.csv --area 0,0,100000,1 --close B

- Right: the people are drawn, and those who travel farther are red, as README.md says of `map`.
- Seen: all 100,000 dots have `r='0'`, which SVG doesn't draw. With as many points in an area of
  1,000,000 by 100, they have a radius of 0.01 pixels.

### For the owner to decide
- **`--round` doesn't always give the nearest multiple, and the table doesn't say so.** This is
  NOTES.md's open question, and it comes up in ordinary use. In example/, `--round 10` shows Eastgate's
  6,905 as 6,900, though the ticket has a half going up. `--round 10000` shows Mill Road's 4,491 as
  10,000, though the ticket has a count that rounds to nothing as 0. In a table of 1,200 offices, 4
  to 13 rows went the other way, for N of 100, 1,000 and 10,000. The column does add up, as SPEC.md
  asks. But a reader who checks a row against a proposal's exact "Serves today" will see a mistake.
  If adding up wins, should the line below the Total say so?
- **Two stray quotes in an ignored column drop people without a warning.** With the columns
  `x,y,people,note`, the rows `1,1,5,town`, `2,2,7,"` and `3,3,9,"` give a Total of 12, not 21. It's
  valid CSV, since the ditto marks make the last row part of a note. Should a cell that runs over
  several lines be refused?
- **A file that's cut short in its last number is accepted.** `20,10,20` cut to `20,10,2` counts 2
  people. Only requiring a final newline would catch it, and that would refuse some good files.
- **A bad `--round` is overlooked if a good one follows,** as in `--round 0 --round 5`. NOTES.md says
  so, and the table names the N that was used.

## 2027-01-07, second review, at 4ab4e41
I looked where the review above didn't, and above all at the maps as they're rendered. I found no
wrong figure in `report`, `moves` or `regions`, and no crash. There are three more bugs in `map`. The
two above are still open, and rendering confirms the first.

### What I tried
- Maps rendered by librsvg, with DejaVu Sans as the font, from example/ up to 1,200 offices.
- 120 large, tie-heavy layouts against a model of my own, with up to 1,200 offices, 200,000 rows and
  the largest coordinates. Plans closed or moved up to every office, and opened up to 500. I compared
  every move, today's table, the totals of travel, and the worst-served and hardest-hit points.
- 49,625 polygons from 4,000 layouts of up to 60 offices. None touches or crosses itself, which the
  claims would permit, and each has the area that's printed.
- Input from pipes, a slow FIFO, links and a folder, swapped files, and `moves` fed back in. Output
  that's closed, or meets a limit on file size. Each gave the right answer, or a refusal with 2 or 3.
- 37 spellings of a count, odd headers, names in other scripts or with invisible characters, and
  negative numbers in the CSV output.
- `regions` for 1,200 offices on lattices, a diamond and crossing diagonals takes at most 7 s. `report`
  takes 31 s and 1.5 GB for 20 million points, and counts a 4.4 GB file rightly.

### Bugs, worst first
**1. With 1,200 offices, the map can't be read.** That's the size that README.md gives times for.

    awk 'BEGIN { print "name,x,y"; for (i = 0; i < 1200; i++) print "Office " i "," i * i % 997 "," i * 37 % 991 }' > offices.csv
    awk 'BEGIN { print "x,y,people"; for (x = 0; x < 1000; x += 5) for (y = 0; y < 1000; y += 5) print x "," y ",3" }' > people.csv
    tmp/main map offices.csv people.csv --area 0,0,1000,1000 --close 'Office 20'

- Right: a reader can see the regions, the closed office and who travels farther, which is what
  SPEC.md asks the program to draw and show.
- Seen: the offices' labels and marks cover 79% of the area, and each other. "Office 20 (closed)"
  can't be found, and about three quarters of the red is painted over. Zooming enlarges the labels
  too, so it doesn't help. With just the first 300 offices the regions show, but the closed office's
  name is still overprinted.

**2. People who live at an office's site can be missing from the map,** even if they're the only ones
whom its closure hurts. It's likely wherever a town is one point and has its office there.

    printf 'name,x,y\nWest,2,5\nCenter,6,5\nEast,18,5\n' > offices.csv
    printf 'x,y,people\n7,5,5000\n18,5,1000\n' > people.csv
    tmp/main map offices.csv people.csv --area 0,0,20,10 --close East

- Right: the 1,000 people at (18, 5) show in red, since their trip grows from 0 to 12. README.md has
  people "colored if they'd be affected", and NOTES.md has those who travel farther drawn "over all".
- Seen: East's opaque mark hides their whole dot, so nobody on the map travels farther. With that dot
  deleted from the SVG, the picture is the same to the pixel. Only the worst-served ring hints at them.
  On a full grid of 101 by 61 points, the mark likewise hid the largest of all, with 50,000 people.

**3. A long label runs off the side of the picture, and can then give a wrong position.** This is small.

    printf 'name,x,y\nWest,2,5\nSpringfield Northeast,18,-1500\n' > offices.csv
    printf 'x,y,people\n7,5,5000\n18,5,1000\n' > people.csv
    tmp/main map offices.csv people.csv --area 0,0,20,10

- Right: the whole label, "Springfield Northeast, outside at (18, -1500)". The office is marked on the
  edge, so nothing else on the map says where it stands.
- Seen: "Springfield Northeast, outside at (18, -1". How much is lost depends on the font.

### For the owner to decide
- **A map of half a million points may not open.** librsvg refuses it, with "cannot load more than
  1000000 XML elements". A million points make 142 MB. I had no browser to try. Should a large map
  merge its dots?
- **Thousands separators in `--open` become part of the name.** `--open Harbor,1,200,3,400`, meant as
  (1200, 3400), opens "Harbor,1,200" at (3, 400) and exits with 0. Names may have commas, and the title
  shows what was read. Should a name that ends in a comma and digits be refused there?
- **The same proposal twice is listed twice.** `moves --close Downtown --close Downtown` repeats every
  row under one title, so a spreadsheet's sum by proposal doubles. Should a repeat be refused?
- **README.md's gap on diagonals is a little worse than it says.** With 1,000 offices on one diagonal,
  `regions` takes 20 s and 2.8 GB of memory if they're listed in order, but 4.2 GB if they're shuffled.
