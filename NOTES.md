# Notes

## Open questions
None.

## Rules that must always hold
1. Every population point belongs to one nearest open office, and a tie goes to the one listed first.
2. The regions' populations add up to the total of the population file. Once rounded, they add up to
   the rounded Total.
3. Closing an office never reassigns anyone who was using a different one.
4. Opening an office moves people only to it, and only if their trip gets shorter. In a plan, people
   may also come to it because their own office closes or moves.
5. A proposal's report leaves out nobody who is affected, which means that their office or their
   trip's length changes. Its extra travel is the real change in everyone's travel.
6. Nobody travels farther than the people at the point that's called worst served.
7. The regions are exact: they cover the service area without gap or overlap, each holds just the
   ground that its office serves, and every whole area of ties is shown.
8. A plan gives everyone the office and trip that editing the list of offices by hand would.
9. People whose office a plan leaves alone never travel farther, and are reassigned only to a new or
   moved office.
10. For every office, today's people plus gains less losses is what it would serve under a plan, and
    those figures add up to the total population.
11. Every figure that `--round N` rounds is a multiple of N, and is less than N from the true count.
12. Rounding changes nobody's office or trip, and no figure outside today's People column.
13. No line of an input file is ever taken as part of another row.
14. All of the map's text is inside the picture. Only a name is ever shortened.
15. On the map, a site with an open office looks open, and no mark hides the people at its site.
16. Every label that's drawn is clear of every other label.

## Other rules
- A new office is listed last, so it wins no ties. A plan's are listed in its order, and an office
  that it moves keeps its place.
- An office may stand outside the service area, and serves whatever is nearest to it inside. A
  population point outside the area is refused, since dropping it would change the total.
- The service area includes its edges, and has to have both width and height.
- In a file, 12.0 and 12.00 are read as 12. 12.000 is refused, since it might mean twelve thousand.
- A line break in a cell is an LF or a CR. It's reported before any other fault in that file.
- Rows for the same population point are added together. A point with no people is ignored.
- Of several points that are equally badly served, or equally hard hit, the first populated one in
  the file is reported.
- Office names are unique, not blank, and free of control characters. Spaces around them are dropped.
- Two names are the same if they differ only in invisible characters, or in how a space or an accent
  was typed. Case counts. A name is printed as it was listed.
- Offices may share a site, and the first listed then serves everyone there.
- The only office can't be closed, except by a plan that opens another.
- A plan can't open an office under the name of one that it closes.
- A plan's file name is printed as typed, with any spaces around it. It's refused if it's blank or
  has a control character anywhere.
- Someone whose office closes counts as reassigned even if another is just as near. They count as
  traveling farther only if their trip grows.
- Extra travel is one way, is summed over people, and is negative for a saving. Averages are
  rounded to two places, with a half away from zero, and one that rounds to 0.00 has no sign.
- With `--round`, the Total is always the nearest multiple, with a half going up. So is each office's
  figure, unless the column then wouldn't add up. In that case as few offices as possible are rounded
  the other way, starting with those nearest to halfway. Of two that are equally near, the one listed
  first gets the higher multiple, so equal counts can be shown differently.
- If `--area` or `--round` is given more than once, only the last is read.
- A proposal that's given twice is listed twice.
- In `--open`, the last two numbers are the position, so a name may end in a comma and digits.
- A file needs no final newline.
- Column names may be in any order or case, and other columns are ignored.
- A polygon includes its border, though a point on the border belongs to the first office listed.
- An area of ties may come in several pieces that touch, as when offices share a site. Each names
  every office in it.
- A tie's other offices are listed with semicolons, and a name that has a semicolon or a quote is
  quoted there, as in CSV.
- CSV output is UTF-8, with no byte-order mark.
- In CSV output, a name or part of one that a spreadsheet might run as a formula gets a leading
  apostrophe.
- On the map, an office outside the area is marked at the nearest point of the edge.
- On the map, people who are affected are drawn over the rest, and those who travel farther over all.
- On the map, an office that's moved to where it stands has its former region outlined, but isn't
  marked "(moved)".
- On the map, open offices are drawn over sites that have been left, and all marks over the labels.
- If a label has no spot that's clear of marks, it takes the clearest, and they show over it. Its line
  may be up to 60 pixels long, or 960 divided by the number of offices' labels if that's more.
- Apart from a proposal's offices, labels are placed in the order of the list. An office that's moved
  to where it stands counts as one of the proposal's.
- With more than 60 offices today, the marks of a proposal's offices are larger than the rest.
- The map's title and "Worst served" line start at its left margin, and are shortened to fit from there.
- The map's legend takes a second line if it needs one.
