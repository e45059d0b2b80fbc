# Notes

## Open questions
None.

## Rules that must always hold
1. Every key that I care about gets a value that I said was acceptable.
2. A key that I said must have no match has none.
3. No table in the same style does that for less.
4. Every rule in the table that I get decides some key.
5. I'm only told that there's no such table when there really is none.
6. Comparing two tables shows every key on which they differ, and no other.
7. A range that I listed in my wants is only ever overruled by an exception inside it. Otherwise `range.minimize` and `range.violations` tell me, and I get neither a table nor a clean report.
8. I'm told of a clash only when there is one, and the two ranges named really do clash.

## Other rules
- A rule's cost depends only on its value, and not on its prefix or range.
- No rule that's returned says "no match": a key that must have no match is covered by no rule at all. A caller whose format has such rules can make "deny" one of the values.
- An exception replaces the broader want for its keys, as a longer prefix does. They don't have to satisfy both.
- Two ranges of wants clash if they share a key, their wants differ by `==`, and the earlier isn't an exception to the later: wholly inside it, with fewer keys. Other ranges make no difference to that.
- A clash is reported before `Impossible`. If there are several, any one may be named, but the same input always names the same one.
- Wants from `convert.to_ranges` or from `runs()` never clash. In an alphabet of one symbol every prefix has the same range, so `to_ranges` keeps only the longest, whatever the table's values are.
- Of the tables that cost the least, the one returned has the fewest rules, so no rule in it can be dropped, even one that costs 0.
- The same input always gives the same table.
- A range rule that's returned starts and ends at keys that the user cares about, and comes after its exceptions.
- Prefix rules are returned longest first, so they also work where the first match wins.
- A range whose `low` is above its `high` is refused. So is a prefix that no code starts with, or one that's given two different values. A plain repeat is accepted.
- In a table of codes, a text that isn't one of the codes has no match, even under the empty prefix.
- Keys are compared byte for byte. Case isn't folded, and paths aren't normalized.
- Values are compared by `==`. So `compare` reports a key that has NaN in both tables, and a prefix can't be given NaN twice. Wants are too, so `:one_of([a, b])` can clash with `:one_of([b, a])`, and a want of NaN with another.
- Prefix tables with different key spaces aren't compared, even if their alphabets differ only in order.
- A conversion is refused if a code's number wouldn't fit in an Int, or if a range other than `range.otherwise` reaches past the codes.
