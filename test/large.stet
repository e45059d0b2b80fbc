// Runs long tables through each search, and prints how long they take. Each that's shrunk is a
// small one that's been written out at length, so the search has to get back to that size or
// better.

import random { Rng }
import tasks
import ../convert
import ../fewest { Cost, Want }
import ../prefix { KeySpace }
import ../range

data NotShrunk { name: Text }
data MissedClash { name: Text }
data WrongChoice { name: Text }

fn main() {
  var rng = random.new(1)
  bits = prefix.codes("01", 32)
  shrink_prefixes(edit rng, "routes", bits, 1_000_000, ["0", "1"], 24)
  shrink_prefixes(
    edit rng,
    "paths",
    :paths('/'),
    500_000,
    ["src/", "src.old/", "docs/", "a/", "b/"],
    10,
  )
  shrink_prefixes(edit rng, "texts", :text, 500_000, ["a", "b", "é", "è", "0", "1"], 30)
  shrink_ranges(edit rng, "layered ranges", 20_000, 200)
  shrink_ranges(edit rng, "random ranges", 5_000, 5_000)
  minimize_both_ways(edit rng, 2_000)
  check_long_wants(edit rng, 500_000)
  minimize_under_choice(edit rng, "routes under a choice", bits)
  minimize_under_choice(edit rng, "texts under a choice", :text)
  minimize_under_choice(edit rng, "paths under a choice", :paths('0'))
  bar_subnets(edit rng, bits, 1_000_000)
  bar_gaps(edit rng, "separate ranges with bars", 20_000, 1, 1.0)
  bar_gaps(edit rng, "random ranges with bars", 5_000, 20, 0.3)
  fold_ranges(edit rng, 250_000)
  keep_routes(edit rng, bits, 250_000)
  keep_ranges(edit rng, 500_000)
}

// Loads random routes in an order that minimizing wouldn't give, and then the same with one lost.
fn keep_routes(edit rng: Rng, space: KeySpace, count: Size) {
  var routes = Map<Text, Want<Int>>()
  while routes.size < count {
    routes[spell(edit rng, ["0", "1"], 24)] = :exactly(rng.below(500))
  }

  wants = prefix.Table.new(space, routes.map((region, value) => prefix.Rule<Want<Int>> {
    prefix: region,
    value,
  }))

  rules = prefix.minimize(wants).rules.reversed()
  loaded = prefix.Table.new(space, rules)
  short = prefix.BarTable.of(prefix.Table.new(space, rules[1..]))

  start = Clock.monotonic()
  :kept(kept) = prefix.minimize_or_keep(wants, loaded) else fail WrongChoice { name: "routes" }
  report("loaded routes", count, kept.rules.size, start)
  if kept.rules != rules or prefix.minimize_or_keep_with_bars(wants, short, 1) is :kept(_) {
    fail WrongChoice { name: "routes" }
  }
}

// The same, for separate ranges.
fn keep_ranges(edit rng: Rng, count: Size) {
  wants = range.Table.new(List.filled_by(count, at => want(at * 10, at * 10 + 4, rng.below(20))))
  rules = range.minimize(wants).rules.reversed()
  loaded = range.Table.new(rules)
  short = range.BarTable.of(range.Table.new(rules[1..]))

  start = Clock.monotonic()
  :kept(kept) = range.minimize_or_keep(wants, loaded) else fail WrongChoice { name: "ranges" }
  report("loaded ranges", count, kept.rules.size, start)
  if kept.rules != rules or range.minimize_or_keep_with_bars(wants, short, 1) is :kept(_) {
    fail WrongChoice { name: "ranges" }
  }
}

// Allows 1,000 networks, and blocks subnets of them until there are `count` routes.
fn bar_subnets(edit rng: Rng, space: KeySpace, count: Size) {
  var routes = Map<Text, Want<Int>>()
  while routes.size < 1000 {
    routes[spell(edit rng, ["0", "1"], 10)] = :exactly(rng.below(500))
  }

  while routes.size < count {
    routes[routes.key_at(rng.below(1000)) + spell(edit rng, ["0", "1"], 14)] = :no_match
  }

  rules = routes.map((region, value) => prefix.Rule<Want<Int>> { prefix: region, value })
  start = Clock.monotonic()
  wants = prefix.Table.new(space, rules)
  table = prefix.minimize_with_bars(wants, 1)
  report("blocked subnets", count, table.rules().size, start)
  if table.rules().size > count or not prefix.violations_with_bars(wants, table).is_empty() {
    fail NotShrunk { name: "blocked subnets" }
  }
}

// Minimizes ranges that each have a gap after them with some chance. That takes about a second at
// most, and without folding the separate ones would take hours.
fn bar_gaps(edit rng: Rng, name: Str, count: Size, value_count: Size, gaps: F64) {
  wants = range.Table.new(List.filled_by(count, at => {
    want(at * 10, at * 10 + if rng.chance(gaps) { 4 } else { 9 }, rng.below(value_count))
  }))

  start = Clock.monotonic()
  table =
    tasks.isolated(tasks.Limits { cpu: :total(30s) }, () => range.minimize_with_bars(wants, 1))
  report(name, count, table.rules().size, start)
  if table.rules().size > range.minimize(wants).rules.size
      or not range.violations_with_bars(wants, table).is_empty() {
    fail NotShrunk { name }
  }
}

// Minimizes exceptions under a blanket that most cost no more than, and then with bars, ranges of
// which half may go unmatched. Neither needs a search, which would take days.
fn fold_ranges(edit rng: Rng, count: Size) {
  exceptions = List.filled_by(count, at => want(at * 10 + 5, at * 10 + 9, rng.below(20)))
  covered = range.Table.new(exceptions + [want(0, count * 10 + 4, 20)])
  optional = range.Table.new(List.filled_by(count * 2, at => range.Rule<Want<Int>> {
    low: at * 10,
    high: at * 10 + 4,
    value: if at % 2 == 0 { :exactly(rng.below(20)) } else { :no_match_or([rng.below(20)]) },
  }))

  start = Clock.monotonic()
  size = tasks.isolated(tasks.Limits { cpu: :total(30s) }, () => {
    range.minimize(covered, value => if value == 0 {
      5
    } else if value < 10 {
      1
    } else {
      2
    }).rules.size + range.minimize_with_bars(optional, 1).rules().size
  })

  report("folded ranges", count * 3 + 1, size, start)
  if size != count * 2 + 1 { fail NotShrunk { name: "folded ranges" } }
}

fn check_long_wants(edit rng: Rng, count: Size) {
  var separate = List.filled_by(count, at => want(at * 10, at * 10 + 5, at))
  rng.shuffle(edit separate)
  check_wants("separate wants", separate)
  check_wants("nested wants", List.filled_by(count, at => want(-at, at, at % 3)))

  // Three layers, each of ranges that cross each other and are exceptions to all of the next's.
  check_wants("overlapping wants", List.filled_by(count, at => {
    layer = at * 3 / count
    want(-layer * count - rng.below(count), layer * count + rng.below(count), layer % 2)
  }))
}

fn want(low: Int, high: Int, value: Int) -> range.Rule<Want<Int>> {
  range.Rule { low, high, value: :exactly(value) }
}

// Checks wants that don't clash, and then the same with one that does. Each takes a fraction of a
// second, and comparing every pair of ranges would take minutes.
fn check_wants(name: Str, rules: List<range.Rule<Want<Int>>>) {
  highest = rules.map(rule => rule.high).max() else panic("there are wants")
  sound = range.Table.new(rules)
  clashing = range.Table.new(rules + [want(highest, highest + 1, -1)])

  start = Clock.monotonic()
  is_refused = tasks.isolated(tasks.Limits { cpu: :total(10s) }, () => {
    range.check_wants(sound)
    range.check_wants(clashing) catch range.Clash(clash) {
      return clash.later.position == rules.size
    }

    false
  })

  Console.print("{name}: {rules.size} were checked twice in {(Clock.monotonic() - start).ms()} ms")
  if not is_refused { fail MissedClash { name } }
}

// Minimizes many narrow wants inside one that accepts many values. That takes about a second, and
// work for each value at each node of the tree would take minutes.
fn minimize_under_choice(edit rng: Rng, name: Str, space: KeySpace) {
  var wants = Map<Text, Want<Int>>()
  wants[""] = :one_of(List.filled_by(10_000, value => value))
  while wants.size < 100_000 {
    wants[spell(edit rng, ["0", "1"], 24)] = :exactly(rng.below(20_000))
  }

  start = Clock.monotonic()
  rules = wants.map((region, value) => prefix.Rule<Want<Int>> { prefix: region, value })
  table = tasks.isolated(tasks.Limits { cpu: :total(20s), memory: 512 << 20 }, () => {
    prefix.minimize(prefix.Table.new(space, rules), scattered_cost)
  })

  report(name, wants.size, table.rules.size, start)

  // A rule for each want would do, and the broad one's can be for 0, which is free.
  plain_cost =
    rules.sum(rule => if rule.value is :exactly(value) { Int(scattered_cost(value)) } else { 0 })
  if table.cost(scattered_cost) > plain_cost { fail NotShrunk { name } }
}

// Minimizes wants for `count` ranges of addresses in each style, with costs of any size. A table of
// prefixes is also one of ranges, so it can't be the cheaper of the two.
fn minimize_both_ways(edit rng: Rng, count: Size) {
  layers = range.Table.new(List.filled_by(count, _ => {
    low = rng.below(4_000_000_000)
    values = [rng.below(20), rng.below(20)]
    value: Want<Int> = if rng.chance(0.05) { :no_match } else { :one_of(values) }
    range.Rule<Want<Int>> { low, high: low + rng.below(10_000_000), value }
  }))

  // The layers clash, and the first is meant to win.
  wants = range.Table.new(layers.runs())

  start = Clock.monotonic()
  ranges = range.minimize(wants, scattered_cost)
  prefixes = prefix.minimize(convert.to_prefixes(wants, prefix.codes("01", 32)), scattered_cost)
  report("costly ranges, as prefixes", count, prefixes.rules.size, start)
  if ranges.cost(scattered_cost) > prefixes.cost(scattered_cost)
      or not range.violations(wants, convert.to_ranges(prefixes)).is_empty() {
    fail NotShrunk { name: "costly ranges" }
  }
}

fn scattered_cost(value: Int) -> Cost { u32.wrap(value *% 2_654_435_761) }

// Lists `count` long prefixes, with the values that a thousand shorter ones give them.
fn shrink_prefixes(
  edit rng: Rng,
  name: Str,
  space: KeySpace,
  count: Size,
  symbols: [Str],
  length: Size,
) {
  var short = Map<Text, Int>.of_pairs([("", 0)])
  while short.size < 1000 { short[spell(edit rng, symbols, length / 2)] = rng.below(500) }

  var rules = short.map((start, value) => prefix.Rule<Int> { prefix: start, value })
  while rules.size < count {
    outer = rules[rng.below(short.size)]
    if outer.prefix.is_empty() { continue }
    longer = outer.prefix + spell(edit rng, symbols, length - length / 2)
    rules.push(prefix.Rule { prefix: longer, value: outer.value })
  }

  start = Clock.monotonic()
  table = prefix.Table.new(space, rules)
  shrunk = prefix.shrink(table)
  report(name, count, shrunk.rules.size, start)
  if shrunk.rules.size > short.size or not prefix.compare(table, shrunk).is_empty() {
    fail NotShrunk { name }
  }
}

fn spell(edit rng: Rng, symbols: [Str], length: Size) -> Text {
  var text = ""
  for _ in 0..length { text.add(symbols[rng.below(symbols.size)]) }
  text
}

// Lists the runs that result when half of `count` narrow rules lie on some broad ones, with 20
// values.
fn shrink_ranges(edit rng: Rng, name: Str, count: Size, broad_count: Size) {
  var layers = List<range.Rule<Int>>()
  for at in 0..(count - broad_count) / 2 {
    layers.push(range.Rule { low: at * 100, high: at * 100 + 9, value: rng.below(20) })
  }

  width = count * 50 / broad_count
  for at in 0..broad_count {
    layers.push(range.Rule { low: at * width, high: (at + 1) * width - 1, value: rng.below(20) })
  }

  runs = range.Table.new(layers).runs()

  start = Clock.monotonic()
  table = range.Table.new(runs)
  shrunk = range.shrink(table)
  report(name, runs.size, shrunk.rules.size, start)
  if shrunk.rules.size > layers.size or not range.compare(table, shrunk).is_empty() {
    fail NotShrunk { name }
  }
}

fn report(name: Str, before: Int, after: Int, start: MonotonicTime) {
  Console.print("{name}: {before} rules became {after} in {(Clock.monotonic() - start).ms()} ms")
}
