#!/bin/sh
# A program whose own claims rest on the package's has to prove those again, for its own types and
# closures. This checks that it can. release.sh has a program that only calls the package.
set -e

package=$PWD
scratch=$(mktemp -d)
trap 'rm -rf "$scratch"' EXIT

stet new "$scratch/user" tool empty
cd "$scratch/user"
stet add "$package" local/fewest
rm -f src/main.tests
cat > src/main.stet <<'PROGRAM'
import local/fewest { Want }
import local/fewest/prefix
import local/fewest/range

pub fn route(routes: prefix.Table<Int>, key: Text) -> Int? {
  claim result == routes.outcome(key)

  prefix.shrink(routes).lookup(key)
}

// This cost function panics on a value that isn't listed.
pub fn zone(zones: range.Table<Int>, key: Int, costs: [u32]) -> Int? {
  claim result == zones.outcome(key)

  range.shrink(zones, value => costs[value]).lookup(key)
}

pub fn plan(wants: range.Table<Want<Text>>) -> range.Table<Text> {
  claim if succeeds {
    every key: Int { range.honors(wants, result, key) }
  }

  range.minimize(wants)
}

pub fn owners(wants: prefix.Table<Want<Text>>) -> prefix.BarTable<Text> {
  claim if succeeds { result.meets(wants) }
  claim if succeeds { result.is_best_for(wants, 1, fewest.one_each) }

  prefix.minimize_with_bars(wants, 1)
}

pub fn plan_with_bars(wants: range.Table<Want<Int>>) -> range.BarTable<Int> {
  claim if succeeds { result.is_best_for(wants, 1, fewest.one_each) }

  range.minimize_with_bars(wants, 1)
}

pub fn barred_zone(zones: range.BarTable<Int>, key: Int, costs: [u32]) -> Int? {
  claim result == zones.outcome(key)

  range.shrink_with_bars(zones, 1, value => costs[value]).lookup(key)
}

// Kept or replaced, these meet the wants.
pub fn replan(wants: range.Table<Want<Text>>, loaded: range.Table<Text>) -> range.Table<Text> {
  claim if succeeds { range.meets(wants, result) }

  range.minimize_or_keep(wants, loaded).table()
}

pub fn reassign(
  wants: prefix.Table<Want<Text>>,
  loaded: prefix.BarTable<Text>,
) -> fewest.Choice<prefix.BarTable<Text>> {
  claim if succeeds { result.table().meets(wants) }

  prefix.minimize_or_keep_with_bars(wants, loaded, 1, owner => if owner == "core" { 2 } else { 1 })
}

fn main() {
  routes = prefix.Table.new(:text, [prefix.Rule<Int> { prefix: "a", value: 1 }])
  zones = range.Table.new([range.Rule<Int> { low: 1, high: 2, value: 1 }])
  planned = plan(range.Table.new([range.otherwise(Want<Text>.exactly("road"))])).lookup(3) else ""
  Console.print("{route(routes, "ab") else 0} {zone(zones, 2, [5, 7]) else 0} {planned}")

  owned = owners(prefix.Table<Want<Text>>.new(:paths('/'), [
    prefix.Rule { prefix: "src", value: :exactly("core") },
    prefix.Rule { prefix: "src/vendor", value: :no_match },
  ]))

  is_refused = { prefix.shrink_without_bars(owned).rules.is_empty() } catch _ { true }
  zone_two = barred_zone(range.BarTable.of(zones), 2, [5, 7]) else 0
  Console.print("{owned.lookup("src/vendor/x") else "nobody"} {is_refused} {zone_two}")

  anything = range.Table.new([range.otherwise(Want<Text>.anything)])
  replanned = replan(anything, range.Table.new([range.otherwise(Text("road"))])).rules.size
  is_kept = reassign(prefix.Table<Want<Text>>.new(:paths('/'), []), owned) is :kept(_)
  Console.print("{replanned} {is_kept}")
}
PROGRAM

stet prove --thorough
test "$(stet run src/main.stet)" = "1 1 road
nobody true 1
0 false"
