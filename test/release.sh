#!/bin/sh
# A program that only calls the package can be released, whatever its type of value.
set -e

package=$PWD
scratch=$(mktemp -d)
trap 'rm -rf "$scratch"' EXIT

stet new "$scratch/user" tool empty
cd "$scratch/user"
stet add "$package" local/fewest
rm -f src/main.tests
cat > src/main.stet <<'PROGRAM'
import local/fewest { Want }
import local/fewest/prefix
import local/fewest/range

type Name = Text where 1 <= it.size <= 40
type Port = Int where 0 <= it <= 47

data Depot { number: Int, city: Text }

fn main() {
  call_all<Text>("road")
  call_all<Text?>("road")
  call_all<(u8, Text)>((1, "road"))
  call_all<Depot>(Depot { number: 1, city: "Leeds" })
  call_all<u8>(1)
  call_all<i8>(-1)
  call_all<Name>("core")
  call_all<Port>(47)
  call_all<Duration>(5s)
  Console.print("done")
}

fn call_all<V: Owned + Key + Copy>(value: V) {
  call_ranges(value)
  call_prefixes(value)
}

fn call_ranges<V: Owned + Key + Copy>(value: V) {
  wants = range.Table<Want<V>>.new([range.Rule { low: 0, high: 9, value: :exactly(value) }])
  table = range.Table<V>.new([range.Rule { low: 0, high: 9, value }])
  barred = range.BarTable.of(table)

  check(range.minimize(wants).rules == table.rules)
  check(range.shrink(table).rules == table.rules)
  check(range.minimize_or_keep(wants, table) is :kept(kept) and kept.rules == table.rules)
  check(range.minimize_with_bars(wants, 1).rules() == barred.rules())
  check(range.shrink_with_bars(barred, 1).rules() == barred.rules())
  check(range.shrink_without_bars(barred).rules == table.rules)

  choice = range.minimize_or_keep_with_bars(wants, barred, 1)
  check(choice is :kept(_) and choice.table().rules() == barred.rules())
}

fn call_prefixes<V: Owned + Key + Copy>(value: V) {
  wants = prefix.Table<Want<V>>.new(:text, [prefix.Rule { prefix: "a", value: :exactly(value) }])
  table = prefix.Table<V>.new(:text, [prefix.Rule { prefix: "a", value }])
  barred = prefix.BarTable.of(table)

  check(prefix.minimize(wants).rules == table.rules)
  check(prefix.shrink(table).rules == table.rules)
  check(prefix.minimize_or_keep(wants, table) is :kept(kept) and kept.rules == table.rules)
  check(prefix.minimize_with_bars(wants, 1).rules() == barred.rules())
  check(prefix.shrink_with_bars(barred, 1).rules() == barred.rules())
  check(prefix.shrink_without_bars(barred).rules == table.rules)

  choice = prefix.minimize_or_keep_with_bars(wants, barred, 1)
  check(choice is :kept(_) and choice.table().rules() == barred.rules())
}

fn check(is_right: Bool) {
  if not is_right { panic("a call gave the wrong answer") }
}
PROGRAM

stet release
test "$(out/main)" = done
