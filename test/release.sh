#!/bin/sh
# A program that only calls the package can be released, whatever its type of value. This makes
# every call, and checks that the release proves none of the package's claims again, since a proof
# that passes for these types could still fail for the next.
set -e

package=$PWD
scratch=$(mktemp -d)
trap 'rm -rf "$scratch"' EXIT

stet new "$scratch/user" tool empty
cd "$scratch/user"
stet add "$package" local/fewest
rm -f src/main.tests
cat > src/main.stet <<'PROGRAM'
import local/fewest { Want }
import local/fewest/convert
import local/fewest/prefix
import local/fewest/range

type Name = Text where 1 <= it.size <= 40
type Port = Int where 0 <= it <= 47
type Route = direct | by_way_of(List<Route>)

data Depot { number: Int, city: Text }

fn main() {
  call_all<Text>("road")
  call_all<Text?>("road")
  call_all<(u8, Text)>((1, "road"))
  call_all<Depot>(Depot { number: 1, city: "Leeds" })
  call_all<u8>(1)
  call_all<i8>(-1)
  call_all<Name>("core")
  call_all<Port>(47)
  call_all<Duration>(5s)
  call_all<Route>(:by_way_of([:direct]))
  Console.print("done")
}

fn call_all<V: Owned + Key + Copy>(value: V) {
  call_ranges(value)
  call_prefixes(value)
  call_conversions(value)
  check(Want<V>.exactly(value).accepts(value) and Want<V>.anything.accepts_some_value())
}

fn call_ranges<V: Owned + Key + Copy>(value: V) {
  wants = range.Table<Want<V>>.new([range.Rule { low: 0, high: 9, value: :exactly(value) }])
  table = range.Table<V>.new([range.Rule { low: 0, high: 9, value }])
  barred = range.BarTable.of(table)

  check(range.minimize(wants).rules == table.rules)
  check(range.shrink(table).rules == table.rules)
  check(range.minimize_or_keep(wants, table) is :kept(kept) and kept.rules == table.rules)
  check(range.minimize_with_bars(wants, 1).rules() == barred.rules())
  check(range.shrink_with_bars(barred, 1).rules() == barred.rules())
  check(range.shrink_without_bars(barred).rules == table.rules)

  choice = range.minimize_or_keep_with_bars(wants, barred, 1)
  check(choice is :kept(_) and choice.table().rules() == barred.rules())

  check(range.compare(table, table).is_empty() and range.violations(wants, table).is_empty())
  check(range.compare_with_bars(barred, range.BarTable.new(barred.rules())).is_empty())
  check(range.violations_with_bars(wants, barred).is_empty())
  check(table.lookup(5) == some(value) and barred.lookup(5) == some(value))
  check(table.unused_rules().is_empty() and barred.unused_rules().is_empty())
  check(table.cost(_ => 2) == 2 and barred.cost(1) == 1)
  check(table.runs() == table.rules and barred.runs() == table.rules)
  range.check_wants(wants)
}

fn call_prefixes<V: Owned + Key + Copy>(value: V) {
  wants = prefix.Table<Want<V>>.new(:text, [prefix.Rule { prefix: "a", value: :exactly(value) }])
  table = prefix.Table<V>.new(:text, [prefix.Rule { prefix: "a", value }])
  barred = prefix.BarTable.of(table)

  check(prefix.minimize(wants).rules == table.rules)
  check(prefix.shrink(table).rules == table.rules)
  check(prefix.minimize_or_keep(wants, table) is :kept(kept) and kept.rules == table.rules)
  check(prefix.minimize_with_bars(wants, 1).rules() == barred.rules())
  check(prefix.shrink_with_bars(barred, 1).rules() == barred.rules())
  check(prefix.shrink_without_bars(barred).rules == table.rules)

  choice = prefix.minimize_or_keep_with_bars(wants, barred, 1)
  check(choice is :kept(_) and choice.table().rules() == barred.rules())

  check(prefix.compare(table, table).is_empty() and prefix.violations(wants, table).is_empty())
  check(prefix.compare_with_bars(barred, prefix.BarTable.new(:text, barred.rules())).is_empty())
  check(prefix.violations_with_bars(wants, barred).is_empty())
  check(table.lookup("ab") == some(value) and barred.lookup("ab") == some(value))
  check(table.unused_rules().is_empty() and barred.unused_rules().is_empty())
  check(table.cost(_ => 2) == 2 and barred.cost(1) == 1)
}

fn call_conversions<V: Owned + Key + Copy>(value: V) {
  digits = prefix.codes("0123456789", 2)
  table = range.Table<V>.new([range.Rule { low: 0, high: 9, value }])
  codes = convert.to_prefixes(table, digits)
  check(convert.to_ranges(codes).rules == table.rules)

  barred = convert.to_ranges_with_bars(prefix.BarTable.of(codes))
  check(convert.to_prefixes_without_bars(barred, digits).rules == codes.rules)
}

fn check(is_right: Bool) {
  if not is_right { panic("a call gave the wrong answer") }
}
PROGRAM

stet release
test "$(out/main)" = done

# A `proved require` on a `pub` function is enough to break this.
grep '^claims: [0-9]*, not proved here, because they all belong to packages' out/main.report
