# Reviews

## 2027-01-09, of 0bb1c8c
I found three bugs: two searches that take minutes, and a type of value that can't be released. I saw no wrong table and no panic.

### What I tried
- 300,000 random sets of range wants and 400,000 of prefix wants, with and without bars. They had ties, free rules, costs near the largest u32, keys at both ends of the Ints, repeats, multi-byte text, NULs, doubled separators, and codes of one symbol or no length. I mirrored or shuffled the wants and compared costs, loaded each answer back to see it kept, shrank it again, and converted codes to ranges and back.
- Codes of 1,024 bits, a conversion at 63 bits, 200,000 IPv6 routes, and 300,000 phone codes, paths and routes with Text values. Each call took under 5 seconds.
- The same ranges with one cost or one kind of want changed, to compare times.
- README.md's three examples. Programs that import the package with Bools, optionals, records, variants, lists and tuples as values, and releases with 13 types of value.

### Bugs
**1. A blanket with exceptions takes minutes as soon as their costs differ.**
- Input: for each i in 0..5000, the range from 10i + 5 to 10i + 9 wants exactly air, and last, 0 to 50004 wants exactly road. That's 10,001 regions. Call `range.minimize` with the costs of README.md's first example: air 5, road 1.
- Right answer: 5,001 rules that cost 5,005, within seconds. README.md says "20,000 regions that are mostly a blanket and its exceptions take about 2 seconds", and warns of differing costs only under bars. The same wants take 0.3 seconds if each rule costs 1. `minimize_with_bars(wants, 1, cost)` gets the same cost and length in 2 ms.
- What it did: gave that answer in **211 seconds**. With 1,000 exceptions it took 0.7, and with 2,000 it took 14.
- It needn't be two values. With 10,000 exceptions of 20 random values that cost 1, under a blanket that costs 2, it took 87 seconds. That's 1.2 if the blanket costs 1, and 5 ms with bars.

**2. A program that minimizes prefixes with `u8` or `i8` values can't be released.**
- Input: a new program that has added the package, with this as its src/main.stet.
  ```stet
  import local/fewest { Want }
  import local/fewest/prefix

  fn main() {
    wants = prefix.Table<Want<u8>>.new(:text, [prefix.Rule { prefix: "a", value: :exactly(1) }])
    Console.print("{prefix.minimize(wants).rules.size}")
  }
  ```
- Right answer: `stet release` builds it. README.md allows any type that can be a Map's key, and a byte is a usual type for a port or a next hop. It's released with u16, u32, u64, i32, Int, Bool, Char or Text in place of u8.
- What it did: `stet run` prints 1, but `stet release` ends with "FAILED: the claim at deps/local.fewest/fewest.stet:38 isn't proved", for `Want.accepts_some_value<u8>`. `stet prove --thorough` fails too, and so does a release that calls `prefix.minimize_with_bars`. With u8, `prefix.shrink`, `range.minimize` and `range.minimize_with_bars` are released.

**3. With bars, separate ranges that may go unmatched take minutes to give an empty table.**
- Input: for each i in 0..5000, the range from 10i to 10i + 4 wants `:no_match_or([0])`. Call `range.minimize_with_bars(wants, 1)`.
- Right answer: the empty table, in milliseconds. README.md says "A region that has a gap on both sides, and costs no more than a bar, needs no search. 500,000 of those take about half a second." The same ranges take 2 ms if they want `:exactly(0)`, and under 1 ms without bars.
- What it did: gave the empty table in **227 seconds**. With 1,000 ranges it took 0.7, and with 2,000 it took 15. 10,000 that each accept one of 20 random values took 93.

### For the owner to decide
README.md or NOTES.md tells of each of these, so I don't count them as bugs.
- **Converting wants hides a clash.** The wants 0-99 road, 50-59 no match are refused by `range.minimize`. After `convert.to_prefixes` to two-digit codes, `prefix.minimize` gives 55 road, and `prefix.violations` finds nothing. A key that you barred is matched with no warning, unless you remembered `range.check_wants`. Should there be a conversion for wants that refuses them?
- **A free rule that decides no key costs you a reload.** With the wants 0-9 a, the loaded table 0-9 a, 5-6 b is replaced even if b costs 0. The ticket says that cost alone decides. This is the open question in NOTES.md.
- **A kept prefix table may be wrong on a device where the first match wins.** With the wants src core, src/vendor no match, the loaded table src core, src/vendor bar is kept in that order. Such a device would give src/vendor core. The ticket asks for this, but "kept" doesn't vouch for that device.
- **Paths aren't normalized.** That table gives core to `src//vendor` and `src/x/../vendor/y`. If bars guard access, callers have to normalize first.
- **Saying that the gaps don't matter makes separate ranges slow.** 30,000 separate ranges with 20 random values take 11 ms. If they end with `range.otherwise(:anything)`, as README.md suggests, they take 223 seconds, for a table that's a third shorter. That fits its times for regions side by side, but it doesn't say that these count as such.

## 2027-01-09, of d01ea18
I found three more bugs. Two stop an importer's release, one of them with plain Text values, and the third is small. I saw no wrong table, no panic and no new slow search.

### What I tried
The last review was mostly about the searches, so this one is mostly about importers and the other calls.
- Releases of programs that import the package. One program that makes every call but `range.minimize_with_bars` and its keeping form, with 20 types of value, leaving out minimizing for floats and Sets. Then `range.minimize_with_bars` with 12 types, and single calls where a release failed. Also README.md's three examples, cost functions that can panic, and values with their own `equals`, which are all released.
- 60,000 random pairs of prefix tables with bars, in all three key spaces. Each short key that differs is in exactly one region from `compare_with_bars`, and the regions are in order.
- 200,000 random sets of range wants with bars. The rules nest, come after their exceptions, and end at keys that matter.
- Times for `violations`, keeping, converting and minimizing: 100,000 routes under a default that accepts 5,000 Texts, 200,000 IPv6 hosts with a value each, 100,000 ranges converted to a million prefixes and back, 5,000 nested ranges, and regions that each accept many values. No call took over 8 seconds.

### Bugs
**1. A program that minimizes ranges with bars can't be released if its values are Texts.**
- Input: a new program that has added the package, with this as its src/main.stet.
  ```stet
  import local/fewest { Want }
  import local/fewest/range

  fn main() {
    wants = range.Table<Want<Text>>.new([range.Rule { low: 0, high: 9, value: :exactly("road") }])
    Console.print("{range.minimize_with_bars(wants, 1).rules().size}")
  }
  ```
- Right answer: `stet release` builds it. README.md allows any type that can be a Map's key, and all its examples have Text values. The same call is released with Int, u32, a Decimal or a plain variant. With Text, every call is released but this one and its keeping form.
- What it did: `stet run` prints 1, but `stet release` ends with "FAILED: the claim at deps/local.fewest/range.stet:530 isn't proved", for `search_with_bars<Text>`. It does so every time, on an idle machine too, and `stet prove --thorough` doesn't help.
- `range.minimize_or_keep_with_bars` fails in the same way, so that part of the ticket can't be shipped with Text values. `range.minimize_with_bars` also fails with `Text?`, `(u8, Text)` and a record that holds a Text.

**2. Nor can programs whose values are bounded Texts, small ranged Ints or Durations.**
- Input: as above, with this src/main.stet.
  ```stet
  import local/fewest { Want }
  import local/fewest/prefix

  type Name = Text where 1 <= it.size <= 40

  fn main() {
    wants = prefix.Table<Want<Name>>.new(:text, [prefix.Rule { prefix: "a", value: :exactly("core") }])
    Console.print("{prefix.minimize(wants).rules.size}")
  }
  ```
- Right answer: `stet release` builds it, since a Name can be a Map's key. README.md only warns of `u8` and `i8`, and only for prefixes.
- What it did: `stet run` prints 1, but `stet release` ends with "FAILED: the claim at deps/local.fewest/fewest.stet:38 isn't proved", for `Want.accepts_some_value<Name>`. That's the claim in the last review's bug 2, so a cure for bytes alone isn't enough. These fail there:

  | Type of value | Calls that stop a release |
  |-|-|
  | `Name`, as above | `prefix.minimize` and `prefix.shrink_without_bars`, and in both styles `minimize_with_bars` and `shrink_with_bars` |
  | `type Port = Int where 0 <= it <= 47` | `prefix.minimize_with_bars`, `prefix.shrink_with_bars` |
  | `Duration` | `prefix.minimize_with_bars`, `prefix.shrink_with_bars` |

**3. A `Table`'s `cost` can't be called without a cost function.**
- Input: `table.cost()`, on a `range.Table` or a `prefix.Table`.
- Right answer: the number of rules. README.md says that a cost "is 1 if you leave it out", and a `BarTable`'s `cost(1)` does work that way.
- What it did: `stet check` refuses it with "`table.cost` takes 1 argument, but this call passes 0".

### For the owner to decide
README.md or NOTES.md tells of each of these, so I don't count them as bugs.
- **A malformed code slips past every rule, even the default.** For 11-digit codes, the wants are the empty prefix allow, and 1900 block. The minimized table gives no match to `190055501234`, which has a digit too many. A caller that only looks for block lets it through, and `lookup` doesn't tell it from a code that has no match. Should it?
- **Wants that convert may minimize to a table that doesn't.** The wants 50-59 no match, `otherwise` road convert to two-digit codes. `range.minimize` gives a rule from the lowest Int to 49, and one from 60 to the highest. `convert.to_prefixes` refuses those with "no code spells -9223372036854775808", a number that you never wrote. Should a range that runs to an end of the Ints be cut at the codes, as `otherwise` is?
