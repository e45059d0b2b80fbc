# Notes

## Open questions
- **What may a rule's cost depend on?** SPEC.md says only "a cost per rule". Here it depends on the rule's value, and is 1 unless the caller says otherwise. It can't depend on the rule's prefix or range.
- **May a rule say "no match"?** Here it may not: a key that must have no match is covered by no rule at all. A caller whose format has such rules can make "deny" one of the values.
- **What if the given regions overlap?** They're read as a table of that style is: the longest prefix wins, or the first range. A key doesn't have to satisfy the other regions that it's in. So a `:no_match` range that's listed after a broader want is ignored, and its keys get a match without a warning. `wants.unused_rules()` only shows one that's wholly hidden. The alternatives are to let the narrowest range win, or to refuse wants in which a range can never apply.

## Rules that must always hold
1. Every key that I care about gets a value that I said was acceptable.
2. A key that I said must have no match has none.
3. No table in the same style does that for less.
4. Every rule in the table that I get decides some key.
5. I'm only told that there's no such table when there really is none.
6. Comparing two tables shows every key on which they differ, and no other.

## Other rules
- Of the tables that cost the least, the one returned has the fewest rules, so no rule in it can be dropped, even one that costs 0.
- The same input always gives the same table.
- A range rule that's returned starts and ends at keys that the user cares about, and comes after its exceptions.
- Prefix rules are returned longest first, so they also work where the first match wins.
- A range whose `low` is above its `high` is refused. So is a prefix that no code starts with, or one that's given two different values. A plain repeat is accepted.
- In a table of codes, a text that isn't one of the codes has no match, even under the empty prefix.
- Keys are compared byte for byte. Case isn't folded, and paths aren't normalized.
- Values are compared by `==`. So `compare` reports a key that has NaN in both tables, and a prefix can't be given NaN twice.
- Prefix tables with different key spaces aren't compared, even if their alphabets differ only in order.
- A conversion is refused if a code's number wouldn't fit in an Int, or if a range other than `range.otherwise` reaches past the codes.
