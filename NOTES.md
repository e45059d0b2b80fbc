# Notes

## Open questions
None.

## Rules that must always hold
These hold in both styles, with or without bars, and whether a loaded table is kept or replaced.

1. Every key that I care about gets an outcome that I said was acceptable, and a key that I said must have no match has none.
2. No table in the same style does that for less. If I allowed bars, that counts tables with bars too.
3. Every rule in the table that I get, bar or not, decides some key.
4. I'm only told that there's no such table when there really is none.
5. Comparing two tables shows every key on which they differ, and no other.
6. A range that I listed in my wants is only ever overruled by an exception inside it. Minimizing and checking refuse my wants just when two ranges clash, and name two that really do. I then get neither a table nor a clean report.
7. Minimizing and shrinking never give me a bar unless I allowed bars.
8. If I'm told that my loaded table was kept, I have exactly the rules that I gave, in their order.
9. If my program only calls the package, the package never stops its release, whatever my type of value. So no `pub` function may have a `proved require`, even in a private module: each importer would have to prove it, and all that it rests on.

## Other rules
- The same input always gives the same table, or names the same clash. Nothing else is promised of which is chosen, if several range tables tie in cost, rules and bars, or several pairs of ranges clash.
- The cheapest table and the fewest bars both outrank speed.
- Except in a kept table, a range rule that's returned, bar or not, starts and ends at keys that the user cares about, and comes after its exceptions.
- No value is ever taken for a bar, even one that's `none` or is itself called `:bar`.
- In an alphabet of one symbol every prefix has the same range, so `convert.to_ranges` keeps only the longest, whatever the table's values are.
