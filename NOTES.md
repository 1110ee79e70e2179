# Notes

## Open questions
SPEC.md is silent on these. Each says what the program does for now.

- **Are proposals weighed together?** No. Each is compared, by itself, with today's offices.
- **Where is a new office listed?** Last, so it wins no ties.
- **May an office stand outside the service area?** Yes, and it serves whatever is nearest to it
  inside. A population point outside the area is refused, since dropping it would change the total.
- **Must each area of ties name every office in it?** It does, so the output grows with the cube of
  the number of offices on one exact diagonal (README.md has figures). The alternative is to show
  only where a region is tied, without saying with whom, which would be far smaller.
- **Should touching pieces of one tie be joined?** They aren't: two offices at one site tie in up to
  four pieces, whose areas add up rightly. Joining them would give one polygon for each area.
- **Is the CSV output meant for Excel?** It's UTF-8 with no byte-order mark, which suits scripts. With
  a mark, Excel would show accented names rightly, but some scripts would misread the first heading.

## Rules that must always hold
1. Every population point belongs to one nearest open office, and a tie goes to the one listed first.
2. The regions' populations add up to the total of the population file.
3. Closing an office never reassigns anyone who was using a different one.
4. Opening an office moves people only to it, and only if their trip gets shorter.
5. A proposal's report leaves out nobody who moves, and its extra travel is the real change in
   everyone's travel.
6. Nobody travels farther than the people at the point that's called worst served.
7. The regions are exact: they cover the service area without gap or overlap, each holds just the
   ground that its office serves, and every whole area of ties is shown.

## Other rules
- The service area includes its edges, and has to have both width and height.
- In a file, 12.0 and 12.00 are read as 12. 12.000 is refused, since it might mean twelve thousand.
- Rows for the same population point are added together. A point with no people is ignored.
- Of several points that are equally badly served, the first populated one in the file is reported.
- Office names are unique, not blank, and free of control characters. Spaces around them are dropped.
- Two names are the same if they differ only in invisible characters, or in how a space or an accent
  was typed. Case counts. A name is printed as it was listed.
- Offices may share a site, and the first listed then serves everyone there.
- The only office can't be closed.
- Someone whose office closes counts as reassigned even if another is just as near. They count as
  traveling farther only if their trip grows.
- Extra travel is one way, is summed over people, and is negative for an opening. Averages are
  rounded to two places, with a half away from zero.
- Column names may be in any order or case, and other columns are ignored.
- A polygon includes its border, though a point on the border belongs to the first office listed.
- An area of ties may come in several pieces, as when offices share a site.
- A tie's other offices are listed with semicolons, and a name that has a semicolon or a quote is
  quoted there, as in CSV.
- In CSV output, a name or part of one that a spreadsheet might run as a formula gets a leading
  apostrophe.
- On the map, an office outside the area is marked at the nearest point of the edge.
- On the map, people who move are drawn over those who stay, and those who travel farther over all.
