# Notes

## Open questions
None.

## Rules that must always hold
1. With or without bars, every key that I care about gets an outcome that I said was acceptable.
2. With or without bars, a key that I said must have no match has none.
3. No table in the same style does that for less. If I allowed bars, that counts tables with bars too.
4. Every rule in the table that I get, bar or not, decides some key.
5. I'm only told that there's no such table when there really is none.
6. Comparing two tables shows every key on which they differ, and no other.
7. A range that I listed in my wants is only ever overruled by an exception inside it. Otherwise minimizing and checking tell me, with or without bars, and I get neither a table nor a clean report.
8. I'm told of a clash only when there is one, and the two ranges named really do clash.
9. Minimizing and shrinking never give me a bar unless I allowed bars.
10. If I'm told that my loaded table was kept, I have exactly the rules that I gave, in their order.
11. Kept or replaced, the table meets my wants and costs just what minimizing without a loaded table would.
12. If my program only calls the package, the package never stops its release, whatever my type of value. So no `pub` function may have a `proved require`, even in a private module: each importer would have to prove it, and all that it rests on.

## Other rules
- A rule's cost depends only on its value, and not on its prefix or range. All bars have one cost, which may be 0.
- A bar is a rule with no value. It takes precedence as any rule does, and a key that it decides has no match, exactly as if no rule covered it. No value is ever taken for a bar.
- A bar is unused just when it decides no key, even if its keys would have no match without it.
- With bars allowed, wants are impossible only if some key accepts no outcome at all.
- Shrinking a table with bars to one without is refused if there's no such table, with two keys that show why.
- An exception replaces the broader want for its keys, as a longer prefix does. They don't have to satisfy both.
- Two ranges of wants clash if they share a key, their wants differ by `==`, and the earlier isn't an exception to the later: wholly inside it, with fewer keys. Other ranges make no difference to that.
- A clash is reported before `Impossible`. If there are several, any one may be named, but the same input always names the same one.
- Wants from `convert.to_ranges` or from `runs()` never clash. In an alphabet of one symbol every prefix has the same range, so `to_ranges` keeps only the longest, whatever the table's values are.
- A loaded table is kept if it meets the wants, costs no more than the cheapest table at the costs given now, and has no rule that decides no key, even a free one. Its length, bars, order and ends make no other difference. Otherwise it's replaced by exactly the table that minimizing gives.
- A loaded table with another key space is refused before anything else. Wants that minimizing refuses are refused in the same way, whatever is loaded.
- The cost of a loaded table's values is only asked for if it meets the wants.
- Unless a loaded table is kept: of the tables that cost the least, the one returned has the fewest rules, so no rule in it can be dropped, even one that costs 0. Bars count as rules, and of the tables that still tie, it has the fewest bars.
- The fewest bars and the cheapest table both outrank speed.
- The same input always gives the same table. Which of several range tables that tie in cost, rules and bars is returned isn't promised otherwise.
- Except in a kept table, a range rule that's returned, bar or not, starts and ends at keys that the user cares about, and comes after its exceptions.
- Except in a kept table, prefix rules, bars among them, are returned longest first, so they also work where the first match wins.
- A range whose `low` is above its `high` is refused. So is a prefix that no code starts with, or one that's given two different values. A plain repeat is accepted. The same goes for bars, and a prefix with both a bar and a value is refused as `:two_values`.
- In a table of codes, a text that isn't one of the codes has no match, even under the empty prefix.
- Keys are compared byte for byte. Case isn't folded, and paths aren't normalized.
- Values are compared by `==`. So `compare` reports a key that has NaN in both tables, and a prefix can't be given NaN twice. Wants are too, so `:one_of([a, b])` can clash with `:one_of([b, a])`, and a want of NaN with another.
- Prefix tables with different key spaces aren't compared, even if their alphabets differ only in order.
- A conversion is refused if a code's number wouldn't fit in an Int, or if a range other than `range.otherwise` reaches past the codes, even a bar. From prefixes to ranges, bars stay bars. From ranges to prefixes, the runs are written out, with no bars.
