# fewest
Long tables that map codes, paths or number ranges to outcomes can often be said in a few lines, by using broad rules with narrower exceptions on top. This Stet package finds those lines. You say which outcomes are acceptable for each region of keys, and what a rule costs, and it returns the cheapest table. It can also shorten a table that you have, compare two tables, and tell you whether the table on your devices is still good enough to keep.

## Finding the cheapest table
Add the package to your project with `stet add PATH/TO/THIS/FOLDER local/fewest`. Then list your **wants**, and minimize them.

```stet
import local/fewest { Want }
import local/fewest/prefix
import local/fewest/range

fn main() {
  // Say what each region of keys may resolve to. Keys that you leave out must have no match.
  wants = range.Table<Want<Text>>.new([
    range.Rule { low: 100, high: 149, value: :exactly("road") },
    range.Rule { low: 150, high: 159, value: :exactly("air") },
    range.Rule { low: 160, high: 199, value: :one_of(["rail", "road"]) },
  ])

  // Prints "150-159 air" and "100-199 road".
  table = range.minimize(wants, carrier => if carrier == "air" { 5 } else { 1 })
  for rule in table.rules { Console.print("{rule.low}-{rule.high} {rule.value}") }

  // Or shorten a table that you already have.
  routes = prefix.Table<Text>.new(prefix.codes("01", 32), [
    prefix.Rule { prefix: "100", value: "east" },
    prefix.Rule { prefix: "101", value: "east" },
    prefix.Rule { prefix: "110", value: "west" },
    prefix.Rule { prefix: "111", value: "east" },
  ])

  // Prints "110 west" and "1 east".
  for rule in prefix.shrink(routes).rules { Console.print("{rule.prefix} {rule.value}") }
}
```
There's a longer example in demo/main.stet.

A want is `:exactly(v)`, `:one_of([…])`, `:no_match`, `:no_match_or([…])` or `:anything`. If the keys that you left out don't matter, end with `range.otherwise(:anything)`, or give the empty prefix `:anything`.

A cost is a function from a rule's value to a u32, and is 1 if you leave it out. Of the cheapest tables, you get one with the fewest rules, so no rule can be dropped, even a free one.

To be minimized or shrunk, values have to be of a type that can be a Map's key. The other calls only need `==`, so they take floats too. Values and wants are always compared by `==`. So `compare` reports a key that has NaN in both tables, a prefix can't be given NaN twice, and `:one_of([a, b])` differs from `:one_of([b, a])`.

## The two styles
### Ranges
Keys are Ints, a rule covers `low` to `high` inclusive, and the first rule that covers a key decides it. A rule whose `low` is above its `high` is refused.

Ordinary tables may overlap in any way, but wants may not. An **exception** lies wholly inside a broader range, has fewer keys and is listed before it, though the two may share an end. It replaces the broader want for its keys. Two ranges **clash** if they share a key, their wants differ, and the earlier isn't an exception to the later. They needn't be neighbors in the list, and it doesn't matter what other ranges cover their keys.

| Wants, in order | Do they clash? |
|-|-|
| 50-59 `:no_match`, 0-99 road | No, the first is an exception. |
| 0-99 road, 90-109 road | No, they want the same. |
| 0-99 road, 50-59 `:no_match` | Yes, the narrow one is listed too late. |
| 90-109 `:no_match`, 0-99 road | Yes, neither is inside the other. |
| 0-99 road, 0-99 air | Yes, neither has fewer keys. |

Every call in `range` that takes wants fails with `range.Clash` if any two clash, even if the wants are also impossible. Its `earlier` and `later` each have a `position`, counted from 0, a `low` and a `high`. `range.check_wants(wants)` makes just that check. If you really mean that the first range wins, use `range.Table.new(wants.runs())`, where `runs()` writes a table out with no exceptions.

### Prefixes
Keys are texts, and the longest prefix that covers a key decides it, in wants too. Minimizing and shrinking return the rules longest first, so they also work where the first match wins. A table has one of three key spaces.

| Key space | Keys | A prefix covers |
|-|-|-|
| `:text` | Any text | Every key that starts with it |
| `:paths('/')` | Any text | Whole names: `src` covers `src` and `src/a` but not `src2`, and `src/` covers only what's inside |
| `prefix.codes("0123456789", 5)` | Texts of that length (up to 1,024) in that ASCII alphabet | Every code that starts with it |

Codes shrink furthest, since ten rules for `120` to `129` say the same as one for `12`. For any text they don't, because `12` and `12x` are keys too.

- Keys are compared byte for byte. Case isn't folded and paths aren't normalized, so a rule for `src/vendor` doesn't cover `src//vendor`.
- In a table of codes, a text that isn't one of the codes has no match, even under the empty prefix.
- A prefix is refused if no code starts with it, or if it's given two different values. A plain repeat is accepted.
- A call that's given two key spaces fails with `prefix.DifferentKeys` before anything else, even if their alphabets differ only in order.

## The calls
Both modules have these. The second column is for tables with bars, which the next section explains.

| Call | With bars | What it does |
|-|-|-|
| `Table.new(…)` | `BarTable.new(…)` | Makes a table, or says which rule is malformed. |
| `minimize(wants, cost)` | `minimize_with_bars(wants, bar_cost, cost)` | Returns the cheapest table that meets the wants. |
| `shrink(table, cost)` | `shrink_with_bars(table, bar_cost, cost)` | Returns the cheapest table that resolves every key the same way. |
| `minimize_or_keep(wants, loaded, cost)` | `minimize_or_keep_with_bars(wants, loaded, bar_cost, cost)` | Keeps the loaded table or replaces it. |
| `compare(left, right)` | `compare_with_bars(left, right)` | Returns the regions where two tables differ, with what each gives there. |
| `violations(wants, table)` | `violations_with_bars(wants, table)` | Returns the regions where a table doesn't give what's wanted. |
| `table.lookup(key)` | The same | Returns the key's value, or none. |
| `table.rules` | `table.rules()` | Gives the rules. |
| `table.cost(cost)` | `table.cost(bar_cost, cost)` | Adds up what the rules cost. |
| `table.unused_rules()` | The same | Returns the positions of the rules that decide no key. |

Minimizing fails with `Impossible` if a key has `:one_of([])`. With text or paths and no bars, it also does if a key that must have no match is under one that must have a match.

## Rules that say "no match"
A **bar** is a rule with a prefix or a range, and no value. It takes precedence as any rule does, and a key that it decides has no match, exactly as if no rule covered it. You write your wants as usual, and allow bars by saying what one costs, which may be 0.

```stet
import local/fewest { Want }
import local/fewest/prefix

fn main() {
  wants = prefix.Table<Want<Text>>.new(:paths('/'), [
    prefix.Rule { prefix: "src", value: :exactly("core") },
    prefix.Rule { prefix: "src/vendor", value: :no_match },
    prefix.Rule { prefix: "src/vendor/ours", value: :exactly("core") },
  ])

  // Prints "src/vendor/ours core", "!src/vendor" and "src core".
  table = prefix.minimize_with_bars(wants, bar_cost: 1)
  for rule in table.rules() {
    match rule.value {
      :gives(owner) => Console.print("{rule.prefix} {owner}")
      :bar => Console.print("!{rule.prefix}")
    }
  }
}
```

A table that may have bars is a `BarTable`, and a `Table` never has any. In place of a value, each of its rules has a `fewest.Action`, which is `:gives(value)` or `:bar`.

- Of the cheapest tables, you get one with the fewest rules, counting bars, and then the fewest bars.
- A bar is refused where any other rule would be, and a prefix with both a bar and a value is refused as `:two_values`.
- A bar that decides a key counts as used, even if nothing lies under it.
- `BarTable.of(table)` turns a `Table` into a `BarTable`.
- `shrink_without_bars(table, cost)` returns the cheapest `Table` that resolves every key as a `BarTable` does. With text or paths there may be none, and then it fails with a `:hole` that names two keys.

## Keeping a loaded table
Several tables often tie, so `minimize` may give you a new one when the one on your devices is just as good. To avoid that reload, call `minimize_or_keep` with the loaded table. The answer is a `fewest.Choice`, whose `table()` is the table in either case. Wants that minimizing refuses fail in the same way, whatever is loaded.

- **`:kept(table)`** has the rules that you gave, in their order. You get it if they meet the wants, they cost no more than the cheapest table at the costs that you give now, and each decides some key. It doesn't matter if a table that ties has fewer rules or bars, or if your ranges overlap or end at keys that you don't care about. Nor need your prefixes be longest first, so a kept table may not work where the first match wins.
- **`:replaced(table)`** has exactly what minimizing gives. A loaded table with an unused rule is replaced even if that rule costs 0.

Your cost function is only asked about the loaded table's values if that table meets the wants. It may then be asked about any of them, even one that no want names.

## Converting between the styles
`convert.to_ranges` and `convert.to_prefixes` translate between codes and the numbers that they spell. So you can give regions in one style and minimize in the other, or compare a table of each. `convert.to_ranges_with_bars` keeps bars as bars, and `convert.to_prefixes_without_bars` writes out a range table's runs as a `Table`.

- **`convert.to_prefixes` doesn't check wants for a clash.** It lets the first range win, and the prefixes show no sign of what was overruled. So call `range.check_wants` before you convert them.
- A conversion is refused if the keys aren't codes, if a code's number wouldn't fit in an Int, or if a range other than `range.otherwise` reaches past the codes, even a bar. A table that's minimized from wants that end with `otherwise` may have such a range.

## How long it takes
### Prefixes
For prefixes of up to a few hundred bytes, the time is roughly in proportion to their total size. Longer ones are slower if they have many different lengths or nest deeply. Allowing bars takes up to about a quarter more time and memory. But bars that cost much less than rules can make the cheapest table longer, and the time grows with it.

| Wants | Time | Memory |
|-|-|-|
| A million random IPv4 routes, each a /24 with one of 500 values | 7 to 9 seconds | 1.2 GB |
| The same, with bars | 7 to 10 seconds | 1.5 GB |
| A million random routes, under a default that accepts 500 values | 10 seconds | |
| A million scattered /32 routes with one value | 7 seconds | 2.4 GB |
| The same with free bars, which gives 11 million rules | 75 seconds | 5.3 GB |
| A million scattered /32 routes with 500 values and free bars, which gives 1.9 million rules | Twice as long as without bars | |
| 10,000 texts of up to 8,000 bytes | 8 seconds | |
| 2,000 prefixes of up to 1,024 bits | 7 seconds | |

### Ranges
The search is between quadratic and cubic in the number of regions that lie side by side with no unmatched key between them, and each value that a region accepts adds to the work. **With bars, gaps don't keep the search fast.** A rule can cross a gap, so all the regions count as side by side, and each gap as one more. On random rows that takes up to three times what a value in each gap would, and often less.

Two common shapes need no search, to minimize or to shrink:
- **A blanket with exceptions** needs none if it wants exactly one value, the exceptions don't touch each other, and each accepts a value that costs no more than the blanket's. Some exceptions may instead want a dearer value, if they all want exactly the same one.
- **With bars, a region that has a gap on both sides** needs none if it costs no more than a bar, or if it may go unmatched, whatever it costs.

| Wants | Time |
|-|-|
| A blanket with exceptions that needs no search | 10,000 take milliseconds, and 250,000 take 0.15 seconds. |
| With bars, separate regions that need no search | 500,000 take half a second. |
| Regions side by side, with 20 values at random | 5,000 take under a second, and 20,000 take a minute and a half. |
| The same, if each accepts three values | 5,000 take 3 seconds. |
| Exceptions to a want that accepts 200 values | 1,000 take 3 to 6 seconds. |
| 20 values at random, with a gap after three regions in ten | Without bars they take milliseconds. With bars, 5,000 take 1.5 seconds and 15,000 take a minute. |

**These range wants are slow.** Twice as many can take ten times as long, or more.

| Wants | Time |
|-|-|
| Exceptions of several values that cost more than their blanket | With 20 values at random, 2,000 take 0.6 seconds and 10,000 take two and a half minutes. With two values in turn, 2,000 take 8 seconds. |
| Separate ranges, where `:anything` will do for all other keys | They count as side by side. With 20 values, 5,000 take 0.8 seconds and 20,000 take two minutes. |
| Exceptions under a dearer blanket that accepts either of two values | With 20 values, 2,000 take half a second and 10,000 take two minutes. |
| Pairs of exceptions that touch, under a dearer blanket | With 20 values, 2,000 pairs take 2 seconds and 5,000 take a minute. |
| Without bars, exceptions that cost just what their blanket does, if the wants also have a long row of other regions side by side, such as 1,200 along with 5,000 exceptions | They're searched, and count among those regions. Mixed with a dearer value, they can take minutes. |
| With bars, exceptions that accept no match or a value that's dearer than their blanket | 2,000 take 18 seconds. |
| With bars, separate ranges that each touch one that may go unmatched | 2,000 pairs take a minute. |
| With free bars, separate ranges that must match | With 20 values, 5,000 take 10 seconds. |
| The same few regions over and over, if their costs differ. A bar counts as slightly dearer than a rule of its cost. | With bars, "a, b, gap" 1,300 times over takes 9 seconds. With a third value of the same cost in each gap, it takes 0.1. |

### Keeping and checking
Minimizing with a loaded table takes about as long as minimizing and then calling `violations`, whether it's kept or replaced.

| Job | Time |
|-|-|
| Keeping a million random IPv4 routes | Up to one and a half times as long as minimizing them |
| Keeping 500,000 separate ranges | A quarter of a second, or half a second with bars |
| Checking 500,000 separate, nested or overlapping ranges for a clash | Up to 0.15 seconds, which is less than making their table takes |

## What's proved and what's tested
All of this holds in both styles, with or without bars, and for every key. The proofs are about calls that return, and that no call ever panics is only tested.

### Proved
- Making a table fails exactly when a rule is malformed, and otherwise keeps your rules as they are. `BarTable.of` changes no outcome and adds no bar.
- `lookup` gives the value of the first range, or the longest prefix, that covers the key, and no match if that's a bar. `runs` gives every key the same, and its runs are in order and as long as they can be.
- `compare` and `violations` report a key exactly when it differs or is wrong, and with the values that it really has. If a key isn't reported as a violation, every listed range that has it gets what it wants there, unless an exception inside that range has the key too.
- `unused_rules` lists a rule exactly when it decides no key, and lists nothing else. `cost` adds up every rule, and for a `Table` with no costs given it's the number of rules.
- A clash is reported exactly when there is one. The two ranges named do clash, and have the positions and bounds that are given. Wants never clash if they come from `runs` or from `convert.to_ranges`.
- Apart from a clash or different key spaces, minimizing fails exactly when the wants are impossible. When it or `shrink_without_bars` finds no table, every table of the kind that you asked for is wrong for a key that the failure names.
- Each search works out a bound by your costs, which no table that meets the wants can beat: by cost, then by rules, and then by bars.
- Prefix rules come longest first, unless a loaded table is kept. A call that doesn't allow bars returns a `Table`, whose type can't hold one.
- A loaded table is kept exactly when it meets the wants, each of its rules decides a key, and it costs no more than what minimizing gives. A kept table is the very one that you gave, and a replacement is the very one that minimizing gives. So either one meets the wants, has no unused rule and costs the same, given the checks below.
- A conversion gives each code and its number the same value, or no match for both. Converting to ranges matches no number past the codes, and bars a number exactly when its code is barred. So range wants that are converted, minimized and converted back are still met for every code's number, though if they clash, that's only so of the first range that has the number.
- A conversion is refused just in the three cases that are given above, and tables are refused for their key spaces just when those differ.

### Checked on every call
How a search picks its rules isn't proved. So proved code checks these before minimizing or shrinking returns, and would panic rather than give you a wrong table.
- A minimized table gives every key an acceptable value, and no match where none is wanted. A listed range is only overruled by an exception inside it.
- A shrunk table resolves every key as the old one does.
- Every rule decides some key.
- The table reaches the search's bound, so no table is better.
- The prefix search has laid out its tree of prefixes correctly, which its bound depends on.

### Only tested
- Those checks always pass, so you get a table whenever one exists. Range tables are compared with every possible table on six keys, and with a slow, plain search on up to 36, or 24 with bars. Prefix tables are compared with a search that tries every value on every prefix of ten small key spaces. Both get small costs, and costs up to the largest u32. Conversions get codes of up to 63 bits.
- Time and memory are tested on some inputs: the check for clashes on 500,000 ranges, the range wants that need no search, and many prefixes inside a want that lists many values. The other times were measured by hand.
- A program that only calls the package can be released, whatever its type of value. test/release.sh makes every call with ten types, and checks that the release proves none of the package's claims again.
- The costs of a loaded table that's wrong aren't asked for, and keeping names the same clash or key that minimizing does.
- Differences and unused rules are listed in order, and none is listed twice.
- Range rules nest, and start and end at keys that matter. A conversion takes few prefixes.
- A refused table or conversion names the right rule, number or reason, and each message has the right words.

### Where the proofs stop
- With bars, what's proved of the lowest cost leaves out tables of 2^32 rules or more, loaded ones included.
- Which texts are keys, and which keys a prefix covers, is defined at the end of key_space.stet, and taken as given.
- The proofs are checked for Int values, and for any cost function that depends only on the value and never panics. Floats are only tested.
- Your own claims can build on the package's, as those in test/importer.sh do. Stet then proves the ones that it needs again, for your type of value. slow/importer_types.sh tries that with texts, optional and bounded texts, pairs, records, bytes, small numbers and durations. With another type, one of those proofs could still fail, and would stop your release.

## Where the code is
range.stet and prefix.stet have the tables, and the folders range/ and prefix/ have a file for each job, such as minimize.stet. The searches are in search/. Claims are on the functions that they're about and in proved.stet, and their lemmas are mostly in proofs/ and search/proofs/. NOTES.md has the rules that any change has to keep.
