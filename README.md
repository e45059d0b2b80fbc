# fewest
A Stet package that finds the cheapest table of prefix or range rules that gives every key an acceptable value, using broad rules with narrower exceptions on top. If you allow it, a rule can also say "no match": see "Bars". It can compare any two tables too, and keep the table that you've loaded while it's still as cheap.

Add it to your project with `stet add PATH/TO/THIS/FOLDER local/fewest`.

```stet
import local/fewest { Want }
import local/fewest/prefix
import local/fewest/range

fn main() {
  // Say what each region of keys may resolve to. Keys that you leave out must have no match.
  wants = range.Table<Want<Text>>.new([
    range.Rule { low: 100, high: 149, value: :exactly("road") },
    range.Rule { low: 150, high: 159, value: :exactly("air") },
    range.Rule { low: 160, high: 199, value: :one_of(["rail", "road"]) },
  ])

  // Prints "150-159 air" and "100-199 road".
  table = range.minimize(wants, carrier => if carrier == "air" { 5 } else { 1 })
  for rule in table.rules { Console.print("{rule.low}-{rule.high} {rule.value}") }

  // Or shorten a table that you already have.
  routes = prefix.Table<Text>.new(prefix.codes("01", 32), [
    prefix.Rule { prefix: "100", value: "east" },
    prefix.Rule { prefix: "101", value: "east" },
    prefix.Rule { prefix: "110", value: "west" },
    prefix.Rule { prefix: "111", value: "east" },
  ])

  // Prints "110 west" and "1 east".
  for rule in prefix.shrink(routes).rules { Console.print("{rule.prefix} {rule.value}") }
}
```
demo/main.stet is a longer example.

## The two styles
In **`range`**, keys are Ints, a rule covers `low` to `high` inclusive, and the first rule that covers a key decides it. Ordinary tables may overlap in any way, but wants may not: see "Overlapping wants".

In **`prefix`**, keys are texts, and the longest prefix that covers a key decides it. A table has one of three key spaces:

| Key space | Keys | A prefix covers |
|-|-|-|
| `:text` | Any text | Every key that starts with it |
| `:paths('/')` | Any text | Whole names: `src` covers `src` and `src/a` but not `src2`, and `src/` covers only what's inside |
| `prefix.codes("0123456789", 5)` | Texts of that length (up to 1,024) in that ASCII alphabet | Every code that starts with it |

Codes shrink furthest, since ten rules for `120` to `129` say the same as one for `12`. For any text they don't, because `12` and `12x` are keys too.

A range whose `low` is above its `high` is refused. So is a prefix that no code starts with, or one that's given two different values, though a plain repeat is accepted. In a table of codes, a text that isn't one of the codes has no match, even under the empty prefix. Keys are compared byte for byte, so case isn't folded and paths aren't normalized. Tables with different key spaces aren't compared, even if their alphabets differ only in order.

## Wants and costs
A want is `:exactly(v)`, `:one_of([…])`, `:no_match`, `:no_match_or([…])` or `:anything`. If the keys that you left out don't matter, end with `range.otherwise(:anything)`, or give the empty prefix `:anything`.

To be minimized or shrunk, values have to be of a type that can be a Map's key. A program that only calls the package can be released with any such type. The other calls only need `==`, so they take floats too. A cost is a function from a rule's value to a u32, and is 1 if you leave it out. Of the cheapest tables, you get one with the fewest rules.

Values and wants are compared by `==`. So `compare` reports a key that has NaN in both tables, a prefix can't be given NaN twice, and `:one_of([a, b])` differs from `:one_of([b, a])`.

## Overlapping wants
An exception replaces the broader want for its keys, as a longer prefix does. Among ranges, an exception lies wholly inside the broader range, has fewer keys and is listed before it. The two may share an end.

Two ranges **clash** if they share a key, their wants differ by `==`, and the earlier isn't an exception to the later. They needn't be neighbors in the list, and it doesn't matter what other ranges cover their keys.

| Wants, in order | Do they clash? |
|-|-|
| 50-59 `:no_match`, 0-99 road | No, the first is an exception. |
| 0-99 road, 90-109 road | No, they want the same. |
| 0-99 road, 50-59 `:no_match` | Yes, the narrow one is listed too late. |
| 90-109 `:no_match`, 0-99 road | Yes, neither is inside the other. |
| 0-99 road, 0-99 air | Yes, neither has fewer keys. |

`range.minimize` and `range.violations` fail with `range.Clash` if any two ranges clash, even if the wants are also impossible. Its `earlier` and `later` each have a `position`, counted from 0, a `low` and a `high`. `range.check_wants(wants)` makes just that check.

If you really mean that the first range wins, use `range.Table.new(wants.runs())`, which never clashes. Nor do wants from `convert.to_ranges`.

**`convert.to_prefixes` doesn't check wants.** It lets the first range win, and the prefixes show no sign of what was overruled. So call `range.check_wants` before you convert them.

## Calls
Both modules have these.

| Call | What it does |
|-|-|
| `Table.new(…)` | Makes a table, or says which rule is malformed. |
| `minimize(wants, cost)` | Returns the cheapest table that meets the wants, or fails with `Impossible` or `range.Clash`. |
| `minimize_or_keep(wants, loaded, cost)` | Keeps the loaded table or replaces it: see "Keeping a loaded table". |
| `shrink(table, cost)` | Returns the cheapest table that resolves every key the same way. |
| `compare(left, right)` | Returns the regions where two tables differ, with what each gives there. |
| `violations(wants, table)` | Returns the regions where a table doesn't give what's wanted. For ranges, it may fail with `range.Clash`. |
| `table.lookup(key)` | Returns the key's value, or none. |
| `table.rules`, `table.cost(cost)` | The rules, and their total cost. With no costs, that's the number of rules. |
| `table.unused_rules()` | Returns the positions of the rules that decide no key. |

Wants are impossible if a key has `:one_of([])`. With text or paths, they're also impossible if a key that must have no match is under one that must have a match, unless you allow bars.

A range table's `runs()` writes it out with no exceptions. `convert.to_ranges` and `convert.to_prefixes` translate between codes and the numbers that they spell, so you can give regions in one style and minimize in the other, or compare a table of each.

## Bars
A **bar** is a rule with a prefix or a range, and no value. It takes precedence as any rule does, and a key that it decides has no match, exactly as if no rule covered it. Wants are written as before, and you allow bars by saying what one costs.

```stet
import local/fewest { Want }
import local/fewest/prefix

fn main() {
  wants = prefix.Table<Want<Text>>.new(:paths('/'), [
    prefix.Rule { prefix: "src", value: :exactly("core") },
    prefix.Rule { prefix: "src/vendor", value: :no_match },
    prefix.Rule { prefix: "src/vendor/ours", value: :exactly("core") },
  ])

  // Prints "src/vendor/ours core", "!src/vendor" and "src core".
  table = prefix.minimize_with_bars(wants, bar_cost: 1)
  for rule in table.rules() {
    match rule.value {
      :gives(owner) => Console.print("{rule.prefix} {owner}")
      :bar => Console.print("!{rule.prefix}")
    }
  }
}
```

A table that may have bars is a `BarTable`, and a `Table` never has any. In place of a value, each of its rules has a `fewest.Action`, which is `:gives(value)` or `:bar`. Both modules have these.

| Call | What it does |
|-|-|
| `BarTable.new(…)` | As `Table.new`. A prefix with both a bar and a value is refused as `:two_values`. |
| `BarTable.of(table)` | Returns a `Table`'s rules as a `BarTable`, so that you can pass it to the calls below. |
| `minimize_with_bars(wants, bar_cost, cost)` | Returns the cheapest table, with or without bars. Of those it has the fewest rules, counting bars, and then the fewest bars. It fails only with `range.Clash`, or if a key has `:one_of([])`. |
| `minimize_or_keep_with_bars(wants, loaded, bar_cost, cost)` | Keeps the loaded `BarTable` or replaces it: see "Keeping a loaded table". |
| `shrink_with_bars(table, bar_cost, cost)` | Returns the best table, in that sense, that resolves every key the same way. |
| `shrink_without_bars(table, cost)` | Returns the cheapest `Table` that does. With text or paths there may be none, and then it fails with a `:hole` that names two keys. |
| `compare_with_bars(left, right)`, `violations_with_bars(wants, table)` | As `compare` and `violations`. |
| `table.lookup(key)`, and for ranges `table.runs()` | As for a `Table`. |
| `table.rules()`, `table.cost(bar_cost, cost)` | The rules, and their total cost. |
| `table.unused_rules()` | Returns the positions of the rules that decide no key. A bar that decides one is used, even if nothing lies under it. |

`convert.to_ranges_with_bars` keeps bars as bars. `convert.to_prefixes_without_bars` writes out a range table's runs, and returns a `Table`.

## Keeping a loaded table
Several tables often tie, so `minimize` may give you a new one when the one on your devices is just as good. To avoid that reload, give the loaded table too.

```stet
import local/fewest { Want }
import local/fewest/range

fn main() {
  wants = range.Table<Want<Text>>.new([
    range.Rule { low: 0, high: 9, value: :exactly("road") },
    range.Rule { low: 10, high: 19, value: :exactly("air") },
  ])

  loaded = range.Table<Text>.new([
    range.Rule { low: 10, high: 19, value: "air" },
    range.Rule { low: 0, high: 19, value: "road" },
  ])

  // Prints "nothing to load".
  match range.minimize_or_keep(wants, loaded, carrier => if carrier == "air" { 5 } else { 1 }) {
    :kept(_) => Console.print("nothing to load")
    :replaced(table) => Console.print("load these {table.rules.size} rules")
  }
}
```

`prefix.minimize_or_keep` works the same way, in every key space. To allow bars in either style, call `minimize_or_keep_with_bars(wants, loaded, bar_cost, cost)` with a `BarTable`. They all return a `fewest.Choice`, whose `table()` is the table in either case.

- **`:kept(table)`** has the rules that you gave, in their order. You get it if they meet the wants, their total at the costs that you give now is no more than the cheapest table's, and each decides some key. It doesn't matter if a table that ties has fewer rules or bars, or if your ranges overlap or end at keys that you don't care about. Nor need your prefixes be longest first, so unlike those from `minimize`, they may not work where the first match wins.
- **`:replaced(table)`** has exactly what `minimize` or `minimize_with_bars` gives.

No table that you get has an unused rule. So a loaded table that has one is replaced, even if that rule costs 0 and the table ties. `loaded.unused_rules()` finds them.

A loaded table with another key space than the wants fails with `prefix.DifferentKeys`, before anything else. Wants that minimizing refuses fail in the same way, whatever is loaded. If the loaded table meets the wants, your cost function may be asked about any of its values, even one that no want names.

## How long it takes
For prefixes of up to a few hundred bytes, the prefix search takes time roughly in proportion to their total size. A million random IPv4 routes take about 6 seconds and 1.3 GB, or 10 seconds under a default that accepts 500 values. Longer prefixes are slower if they have many different lengths or nest deeply. 10,000 texts of up to 8,000 bytes take 8 seconds, and 2,000 prefixes of up to 1,024 bits take 7.

The range search is between quadratic and cubic in the number of regions that lie side by side with no unmatched key between them. With 20 values at random, 5,000 take under a second and 20,000 take about a minute and a half. Each value that a region accepts adds to the work: those 5,000 take 3 seconds if each accepts three values, and 1,000 exceptions to a want that accepts 200 take 3 to 6.

**A blanket with exceptions needs no search** if it wants exactly one value, the exceptions don't touch each other, and each accepts a value that costs no more than the blanket's. Or some may all want exactly the same dearer value. 10,000 such exceptions take milliseconds and 250,000 take about 0.15 seconds, to minimize or to shrink. But without bars, exceptions that cost just what their blanket does are still searched if the wants also have a long row of other regions side by side, such as 1,200 along with 5,000 exceptions. They then count among those regions, and if they're mixed with a dearer value they can take minutes.

**These range wants are slow.** Twice as many can take ten times as long, or more.

| Wants | Time |
|-|-|
| Exceptions of several values that cost more than their blanket | With 20 values at random, 2,000 take 0.6 seconds and 10,000 take two and a half minutes. With two values in turn, 2,000 take 8 seconds. |
| Separate ranges, where `:anything` will do for all other keys | They count as side by side. With 20 values, 5,000 take 0.8 seconds and 20,000 take two minutes. |
| Exceptions under a dearer blanket that accepts either of two values | With 20 values, 2,000 take half a second and 10,000 take two minutes. |
| Pairs of exceptions that touch, under a dearer blanket | With 20 values, 2,000 pairs take 2 seconds and 5,000 take a minute. |
| With bars, exceptions that accept no match or a value that's dearer than their blanket | 2,000 take 18 seconds. |
| With bars, separate ranges that each touch one that may go unmatched | 2,000 pairs take a minute. |

**With bars,** a million random IPv4 routes take up to about a quarter more time and memory: 6 to 7 seconds and 1.2 GB, against 5 to 6 and 1.0. Bars that cost much less than rules can make the cheapest table longer, and the time grows with it. With free bars, a million scattered /32 routes with 500 values become 1.9 million rules, in twice the time. If they all have one value they become 11 million, in 75 seconds and 5.3 GB against 7 and 2.4.

**With bars, gaps no longer keep the range search fast.** A rule can cross a gap, so all the regions count as side by side, and each gap as one more. With 20 values at random and a gap after three regions in ten, 5,000 take 1.5 seconds and 15,000 take a minute, where they take milliseconds without bars. On random rows that's up to three times what a value in each gap would take, and often less. It depends on the costs and the pattern:
- A region that has a gap on both sides needs no search if it costs no more than a bar, or if it may go unmatched, whatever it costs. 500,000 of those take about half a second. With free bars, 5,000 that must match, with 20 values, take 10 seconds.
- The search is slowest where the same few regions repeat and their costs differ, and to find the fewest bars it treats a bar as slightly dearer than a rule of the same cost. So "a, b, gap" 1,300 times over takes 9 seconds, where a third value of the same cost in each gap would take 0.1.

Minimizing with a loaded table takes about as long as minimizing and then calling `violations`, whether it's kept or replaced. For a million random IPv4 routes that's about one and a half times minimizing alone, and for 500,000 separate ranges about a quarter of a second, or half a second with bars.

Checking 500,000 ranges for a clash takes up to about 0.15 seconds, whether they're separate, nested or overlapping. That's less than making their table does.

## What's proved and what's tested
The proofs are about calls that return. Minimizing and shrinking check their own answers, and would panic rather than give you a wrong table. That no call ever panics is only tested.

**Proved,** in both styles and for every key:
- `Table.new` fails exactly when a rule is malformed, and otherwise keeps your rules as they are.
- `lookup` gives the value of the first range, or the longest prefix, that covers the key.
- `compare` and `violations` report a key exactly when it differs or is wrong, and with the values that it really has.
- `unused_rules` lists a rule exactly when it decides no key, and lists nothing else. `cost` adds up every rule, and with no costs it's the number of rules.
- `runs` gives every key what the table does, and its runs are in order and as long as they can be.
- `range.check_wants`, `range.minimize` and `range.violations` report a clash exactly when there is one. The two ranges named do clash, and have the positions and bounds that are given.
- If `range.violations` doesn't report a key, every listed range that has the key gets what it wants there, unless an exception inside that range has the key too.
- Wants never clash if they come from `runs`, or from `to_ranges`.
- Unless the wants clash, `minimize` fails exactly when they're impossible, as "Calls" describes. Every table of that style is then wrong for a key that the failure names.
- Each search works out a lowest possible cost, by your costs. No table that meets the wants costs less, or costs the same with fewer rules. That your table reaches this bound is checked on every call.
- The prefix rules from `minimize` and `shrink` come longest first.
- A conversion gives each code and its number the same value, or no match for both, and `to_ranges` matches no number past the codes. So range wants that are converted, minimized and converted back are still met for every code's number. If those wants clash, that's only so of the first range that has the number.
- A conversion is refused exactly when the keys aren't codes, a code's number wouldn't fit in an Int, or a range other than `range.otherwise` reaches past the codes.

**Proved of tables with bars:**
- `BarTable.new`, `lookup`, `compare_with_bars`, `violations_with_bars`, `unused_rules`, `cost`, `runs` and both conversions do as above, with no match for a barred key.
- `to_ranges_with_bars` bars a code's number exactly when the code is barred. `BarTable.of` changes no outcome and adds no bar.
- `minimize_with_bars` fails exactly when ranges clash or some key accepts no outcome, and names those ranges or such a key.
- If `prefix.shrink_without_bars` fails, every table without bars is wrong for one of the two keys that the failure names.
- No table, with or without bars, beats the bound that a search with bars works out: by cost, then by rules, and then by bars. `shrink_without_bars` has the same bound as `minimize`.
- Prefix rules from minimizing and shrinking come longest first, bars among them, unless a loaded table is kept.
- `minimize`, `shrink` and `shrink_without_bars` return a `Table`, whose type can't hold a bar.

**Proved of loaded tables,** in both styles, with or without bars. What these say of minimizing's table rests on the checks below.
- A table is kept exactly when it meets the wants, each of its rules decides a key, and it costs no more than what minimizing gives.
- A kept table is the very one that you gave, and a replacement is the very one that minimizing gives.
- Either one meets the wants, has no unused rule, and costs just what minimizing's table does.
- A call fails exactly when the key spaces differ or minimizing would fail. Different key spaces come first and then a clash, and the ranges or keys that are named really are at fault. That they're the same ones that minimizing names is only tested.

**Checked on every call,** by proved code, with or without bars. How a search picks its rules isn't proved, so it checks these before it returns:
- The table from `minimize` gives every key an acceptable value, and no match where none is wanted. A listed range is only overruled by an exception inside it.
- The table from `shrink` resolves every key as the old one does.
- Every rule in either, bar or not, decides some key.
- Either table reaches the search's bound, so no table is better.
- The prefix search has laid out its tree of prefixes correctly, which its bound depends on.

**Only tested:**
- That those checks always pass, so that you get a table whenever one exists. Range tables are compared with every possible table on six keys, and with a slow, plain search on up to 36, or 24 with bars. Prefix tables are compared with a search that tries every value on every prefix of ten small key spaces. Both get small costs, and costs up to the largest u32. Conversions get codes of up to 63 bits.
- Time and memory, and only on some inputs: the check for clashes on 500,000 ranges, blankets with exceptions and separate ranges with bars that need no search, and many prefixes inside a want that lists many values. The other times were measured by hand.
- That a program which only calls the package can be released. test/release.sh makes every call with ten types of value, and checks that the release proves none of the package's claims again.
- That the costs of a loaded table that's wrong aren't asked for.
- The order of differences and of unused rules, and that none is listed twice.
- That range rules nest, where they start and end, and how few prefixes a conversion takes.
- Which rule, number or reason is named when a table or a conversion is refused, and the words of each message.

**Where the proofs stop.**
- With bars, what's proved of the lowest cost leaves out tables of 2^32 rules or more, loaded ones included.
- Which texts are keys, and which keys a prefix covers, is defined at the end of key_space.stet, and taken as given.
- The proofs are checked for Int values, and for any cost function that depends only on the value and never panics. Floats are only tested.
- A program that imports the package can build on these claims, as test/importer.sh does. Stet then proves those that it needs again, for that program's type of value. slow/importer_types.sh tries that with texts, optional and bounded texts, pairs, records, bytes, small numbers and durations. With another type, one of those proofs could still fail, and would stop the release of a program whose own claims rest on it.

The claims are on the functions that they're about, and in proved.stet. Their lemmas are mostly in proofs/ and search/proofs/.
