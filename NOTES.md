# Notes

## Rules that must always hold
1. Every population point belongs to one nearest open office, and a tie goes to the one listed first.
2. The offices' populations add up to the total of the population file, today and under a proposal.
   For every office, today's people plus gains less losses is what it would serve. Once rounded, the
   populations add up to the rounded Total.
3. People whose office a proposal leaves alone never travel farther. They're reassigned only to a
   moved office, or to a new one that shortens their trip. So closing an office never reassigns anyone
   who was using a different one, and opening one moves people only to it.
4. A plan gives everyone the office and trip that editing the list of offices by hand would.
5. A proposal's report leaves out nobody who is affected, which means that their office or their
   trip's length changes. Its extra travel is the real change in everyone's travel.
6. Nobody travels farther than the people at the point that's called worst served.
7. The regions are exact: they cover the service area without gap or overlap, each holds just the
   ground that its office serves, and every whole area of ties is shown.
8. Every figure that `--round N` rounds is a multiple of N, and is less than N from the true count.
   Rounding changes nobody's office or trip, and no figure outside today's People column.
9. No line of an input file is ever taken as part of another row.
10. All of the map's text is inside the picture, and every label is clear of every other. Only a name
    is ever shortened.
11. On the map, a site with an open office looks open, and no mark hides the people at its site.

## Other rules

### Input
- The service area includes its edges, and has to have both width and height. A population point
  outside it is refused, since dropping it would change the total.
- An office may stand outside the area, and serves whatever is nearest to it inside. Offices may
  share a site, and the first listed then serves everyone there.
- Column names may be in any order or case, and other columns are ignored.
- In a file, 12.0 and 12.00 are read as 12. 12.000 is refused, since it might mean twelve thousand.
- A line break in a cell is an LF or a CR. It's reported before any other fault in that file.
- Office names are unique, not blank, and free of control characters. Two are the same if they differ
  only in invisible characters, or in how a space or an accent was typed. Case counts.
- A name is printed as it was listed, without the spaces around it. A plan's file name keeps them.
- If `--area` or `--round` is given more than once, only the last is read.

### Reports and CSV
- Of several points that are equally badly served, or equally hard hit, the first populated one in
  the file is reported.
- Averages are rounded to two places, with a half away from zero, and one that rounds to 0.00 has no
  sign.
- If `--round` finds two offices equally near to halfway, the one listed first gets the higher multiple.
- A polygon includes its border, though a point on the border belongs to the first office listed.
- An area of ties may come in several pieces that touch, as when offices share a site. Each lists all
  of its other offices with semicolons, and a name that has a semicolon or a quote is quoted there,
  as in CSV.
- CSV output is UTF-8, with no byte-order mark. A name or part of one that a spreadsheet might run as
  a formula gets a leading apostrophe.

### The map
- An office outside the area is marked at the nearest point of the edge.
- People who are affected are drawn over the rest, and those who travel farther over all. Open offices
  are drawn over sites that have been left, and all marks over the labels.
- An office that's moved to where it stands counts as one of the proposal's, and has its former region
  outlined, but isn't marked "(moved)".
- With more than 60 offices today, the marks of a proposal's offices are larger than the rest.
- After a proposal's offices, labels are placed in the order of the list. One that can't be clear of
  every mark goes where it's clearest. Its line may be up to 60 pixels long, or 960 divided by the
  number of labels if that's more.
- The title and the "Worst served" line start at the left margin, and the legend takes a second line
  if it needs one.
