// Runs long inputs through shrinking, minimizing, keeping and the check for clashes, and prints how
// long each takes. They're too long for the slow models, so each case checks what it can tell from
// how its input was made. One that guards against a slow algorithm has limits too.

import random { Rng }
import tasks { Limits }
import ../convert
import ../fewest { Cost, Want }
import ../prefix { KeySpace }
import ../range

fn main() {
  var rng = random.new(1)
  shrink_prefixes(edit rng, Case("routes", 1_000_000), addresses(), bits, 24)
  shrink_prefixes(edit rng, Case("paths", 500_000), :paths('/'), folders, 10)
  shrink_prefixes(edit rng, Case("texts", 500_000), :text, letters, 30)
  shrink_ranges(edit rng, Case("layered ranges", 20_000), broad_count: 200)
  shrink_ranges(edit rng, Case("random ranges", 5_000), broad_count: 5_000)
  minimize_both_ways(edit rng, Case("costly ranges, in both styles", 2_000))

  check_separate_wants(edit rng, Case("separate wants", 500_000, clash_limits))
  check_nested_wants(Case("nested wants", 500_000, clash_limits))
  check_overlapping_wants(edit rng, Case("overlapping wants", 500_000, clash_limits))

  minimize_under_one_of(edit rng, Case("routes under one_of", 100_000, tree_limits), addresses())
  minimize_under_one_of(edit rng, Case("texts under one_of", 100_000, tree_limits), :text)
  minimize_under_one_of(edit rng, Case("paths under one_of", 100_000, tree_limits), :paths('0'))

  bar_subnets(edit rng, Case("blocked subnets", 1_000_000))
  bar_gaps(edit rng, Case("gaps after all ranges", 20_000, gap_limits), value_count: 1, gaps: 1.0)
  bar_gaps(edit rng, Case("gaps after some ranges", 5_000, gap_limits), value_count: 20, gaps: 0.3)
  fold_exceptions(edit rng, Case("exceptions under a blanket", 250_000, fold_limits))
  fold_optional_ranges(edit rng, Case("ranges that may go unmatched", 500_000, fold_limits))

  keep_routes(edit rng, Case("loaded routes", 250_000))
  keep_ranges(edit rng, Case("loaded ranges", 500_000))
}

// One input, of about `count` rules.
type Case { name: Str, count: Size, limits: Limits }

data CaseFailed { name: Text, problem: Problem }

type Problem =
  | over_limit(Text)
  | wrong_outcome
  | too_dear
  | too_many_rules
  | wrong_rule_count
  | missed_clash
  | not_kept
  | wrong_table_kept

fn Case.new(name: Str, count: Size, limits: Limits = Limits {}) -> Case {
  Case { name, count, limits }
}

// Does the work within the case's limits, and prints how long it took.
fn Case.timed<R: Copy + Owned, E: Copy>(self, work: concurrent fn() -> R fails E) -> R {
  start = Clock.monotonic()
  answer = tasks.isolated(@limits, work) catch tasks.StopReport(report) {
    fail CaseFailed { name: @name, problem: :over_limit("{report}") }
  }

  Console.print("{@name}: {@count} took {(Clock.monotonic() - start).ms()} ms")
  answer
}

// Fails with the problem, unless all is right.
fn Case.check(self, is_right: Bool, take problem: Problem) {
  if not is_right { fail CaseFailed { name: @name, problem } }
}

fn addresses() -> KeySpace { prefix.codes("01", 32) }

const bits: List<Text> = ["0", "1"]
const folders: List<Text> = ["src/", "src.old/", "docs/", "a/", "b/"]
const letters: List<Text> = ["a", "b", "é", "è", "0", "1"]

fn spell(edit rng: Rng, symbols: [Text], length: Size) -> Text {
  var text = ""
  for _ in 0..length { text.add(symbols[rng.below(symbols.size)]) }
  text
}

// Adds wants for random prefixes of bits until there are `count`, each for exactly one value.
fn add_routes(
  edit rng: Rng,
  edit wants: Map<Text, Want<Int>>,
  count: Size,
  length: Size,
  value_count: Size,
) {
  while wants.size < count {
    wants[spell(edit rng, bits, length)] = :exactly(rng.below(value_count))
  }
}

fn rules_of<V: Owned + Copy>(values: Map<Text, V>) -> List<prefix.Rule<V>> {
  values.map((start, value) => prefix.Rule<V> { prefix: start, value })
}

fn exactly(low: Int, high: Int, value: Int) -> range.Rule<Want<Int>> {
  range.Rule { low, high, value: :exactly(value) }
}

// Gives a want to the first five of every ten keys.
fn separate_ranges(count: Size, want_at: fn(Int) -> Want<Int>) -> range.Table<Want<Int>> {
  range.Table.new(List.filled_by(count, at => {
    range.Rule<Want<Int>> { low: at * 10, high: at * 10 + 4, value: want_at(at) }
  }))
}

fn scattered_cost(value: Int) -> Cost { u32.wrap(value *% 2_654_435_761) }

// Lists long prefixes, with the values that a thousand shorter ones give them. Shrinking has to get
// back to those thousand, or do better.
fn shrink_prefixes(edit rng: Rng, case: Case, space: KeySpace, symbols: [Text], length: Size) {
  var short = Map<Text, Int>.of_pairs([("", 0)])
  while short.size < 1000 { short[spell(edit rng, symbols, length / 2)] = rng.below(500) }

  var rules = rules_of(short)
  while rules.size < case.count {
    outer = rules[rng.below(short.size)]
    if outer.prefix.is_empty() { continue }
    longer = outer.prefix + spell(edit rng, symbols, length - length / 2)
    rules.push(prefix.Rule { prefix: longer, value: outer.value })
  }

  table = prefix.Table.new(space, rules)
  shrunk = case.timed(() => prefix.shrink(table))
  case.check(shrunk.rules.size <= short.size, :too_many_rules)
  case.check(prefix.compare(table, shrunk).is_empty(), :wrong_outcome)
}

// Lists the runs that result when narrow rules lie on some broad ones, with 20 values. Shrinking
// has to get back to that many rules, or do better.
fn shrink_ranges(edit rng: Rng, case: Case, broad_count: Size) {
  var layers = List<range.Rule<Int>>()
  for at in 0..(case.count - broad_count) / 2 {
    layers.push(range.Rule { low: at * 100, high: at * 100 + 9, value: rng.below(20) })
  }

  width = case.count * 50 / broad_count
  for at in 0..broad_count {
    layers.push(range.Rule { low: at * width, high: (at + 1) * width - 1, value: rng.below(20) })
  }

  table = range.Table.new(range.Table.new(layers).runs())
  shrunk = case.timed(() => range.shrink(table))
  case.check(shrunk.rules.size <= layers.size, :too_many_rules)
  case.check(range.compare(table, shrunk).is_empty(), :wrong_outcome)
}

// Minimizes wants for ranges of addresses in each style, with costs of any size. A table of
// prefixes is also one of ranges, so it can't be the cheaper of the two.
fn minimize_both_ways(edit rng: Rng, case: Case) {
  layers = range.Table.new(List.filled_by(case.count, _ => {
    low = rng.below(4_000_000_000)
    values = [rng.below(20), rng.below(20)]
    value: Want<Int> = if rng.chance(0.05) { :no_match } else { :one_of(values) }
    range.Rule<Want<Int>> { low, high: low + rng.below(10_000_000), value }
  }))

  // The layers clash, and the first is meant to win.
  wants = range.Table.new(layers.runs())
  (ranges, prefixes) = case.timed(
    () => (
      range.minimize(wants, scattered_cost),
      prefix.minimize(convert.to_prefixes(wants, addresses()), scattered_cost),
    )
  )

  case.check(ranges.cost(scattered_cost) <= prefixes.cost(scattered_cost), :too_dear)
  case.check(range.violations(wants, convert.to_ranges(prefixes)).is_empty(), :wrong_outcome)
}

// Each check takes a fraction of a second, and comparing every pair of ranges would take minutes.
const clash_limits = Limits { cpu: :total(10s) }

fn check_separate_wants(edit rng: Rng, case: Case) {
  var rules = List.filled_by(case.count, at => exactly(at * 10, at * 10 + 5, at))
  rng.shuffle(edit rules)
  check_wants(case, rules)
}

fn check_nested_wants(case: Case) {
  check_wants(case, List.filled_by(case.count, at => exactly(-at, at, at % 3)))
}

// Three layers, each of ranges that cross each other and are exceptions to all of the next's.
fn check_overlapping_wants(edit rng: Rng, case: Case) {
  count = case.count
  check_wants(case, List.filled_by(count, at => {
    layer = at * 3 / count
    exactly(-layer * count - rng.below(count), layer * count + rng.below(count), layer % 2)
  }))
}

// Checks wants that don't clash, and then the same with one that does.
fn check_wants(case: Case, rules: List<range.Rule<Want<Int>>>) {
  highest = rules.map(rule => rule.high).max() else panic("there are wants")
  sound = range.Table.new(rules)
  clashing = range.Table.new(rules + [exactly(highest, highest + 1, -1)])
  is_found = case.timed(() => {
    range.check_wants(sound)
    range.check_wants(clashing) catch range.Clash(clash) {
      return clash.later.position == rules.size
    }

    false
  })

  case.check(is_found, :missed_clash)
}

// This takes about a second, and work for each value at each node of the tree would take minutes.
const tree_limits = Limits { cpu: :total(20s), memory: 512 << 20 }

// Minimizes many narrow wants inside one that accepts many values.
fn minimize_under_one_of(edit rng: Rng, case: Case, space: KeySpace) {
  var wants = Map<Text, Want<Int>>()
  wants[""] = :one_of(List.filled_by(10_000, value => value))
  add_routes(edit rng, edit wants, case.count, length: 24, value_count: 20_000)
  rules = rules_of(wants)
  table = case.timed(() => prefix.minimize(prefix.Table.new(space, rules), scattered_cost))

  // A rule for each want would do, and the broad one's can be for 0, which is free.
  plain_cost =
    rules.sum(rule => if rule.value is :exactly(value) { Int(scattered_cost(value)) } else { 0 })
  case.check(table.cost(scattered_cost) <= plain_cost, :too_dear)
}

// Allows 1,000 networks, and blocks subnets of them. A rule or a bar for each want would do.
fn bar_subnets(edit rng: Rng, case: Case) {
  var routes = Map<Text, Want<Int>>()
  add_routes(edit rng, edit routes, 1000, length: 10, value_count: 500)
  while routes.size < case.count {
    routes[routes.key_at(rng.below(1000)) + spell(edit rng, bits, 14)] = :no_match
  }

  wants = prefix.Table.new(addresses(), rules_of(routes))
  table = case.timed(() => prefix.minimize_with_bars(wants, 1))
  case.check(table.rules().size <= case.count, :too_many_rules)
  case.check(prefix.violations_with_bars(wants, table).is_empty(), :wrong_outcome)
}

// This takes a few seconds at most, and without folding the separate ranges would take hours.
const gap_limits = Limits { cpu: :total(30s) }

// Minimizes with bars, where each range has a gap after it with some chance. That takes no more
// rules than it does without bars.
fn bar_gaps(edit rng: Rng, case: Case, value_count: Size, gaps: F64) {
  wants = range.Table.new(List.filled_by(case.count, at => {
    exactly(at * 10, at * 10 + if rng.chance(gaps) { 4 } else { 9 }, rng.below(value_count))
  }))

  table = case.timed(() => range.minimize_with_bars(wants, 1))
  case.check(table.rules().size <= range.minimize(wants).rules.size, :too_many_rules)
  case.check(range.violations_with_bars(wants, table).is_empty(), :wrong_outcome)
}

// Folding leaves these nothing to search, and a search would take days.
const fold_limits = Limits { cpu: :total(15s) }

// Minimizes exceptions under a blanket, where just one value costs more than the blanket's. Each
// want takes a rule.
fn fold_exceptions(edit rng: Rng, case: Case) {
  exceptions = List.filled_by(case.count, at => exactly(at * 10 + 5, at * 10 + 9, rng.below(20)))
  wants = range.Table.new(exceptions + [exactly(0, case.count * 10 + 4, 20)])
  table = case.timed(() => range.minimize(wants, tiered_cost))
  case.check(table.rules.size == case.count + 1, :wrong_rule_count)
}

table tiered_cost(value: Int) -> Cost {
  0     => 5
  1..=9 => 1
  else  => 2
}

// Minimizes separate ranges with bars. Half of them may go unmatched, and the others take a rule.
fn fold_optional_ranges(edit rng: Rng, case: Case) {
  wants = separate_ranges(case.count, at => {
    if at % 2 == 0 { :exactly(rng.below(20)) } else { :no_match_or([rng.below(20)]) }
  })

  table = case.timed(() => range.minimize_with_bars(wants, 1))
  case.check(table.rules().size == case.count / 2, :wrong_rule_count)
}

// Loads random routes in an order that minimizing wouldn't give, and then the same with one lost.
fn keep_routes(edit rng: Rng, case: Case) {
  var routes = Map<Text, Want<Int>>()
  add_routes(edit rng, edit routes, case.count, length: 24, value_count: 500)
  wants = prefix.Table.new(addresses(), rules_of(routes))
  rules = prefix.minimize(wants).rules.reversed()
  loaded = prefix.Table.new(addresses(), rules)
  choice = case.timed(() => prefix.minimize_or_keep(wants, loaded))
  case.check(choice is :kept(kept) and kept.rules == rules, :not_kept)

  short = prefix.BarTable.of(prefix.Table.new(addresses(), rules[1..]))
  case.check(prefix.minimize_or_keep_with_bars(wants, short, 1) is :replaced(_), :wrong_table_kept)
}

// The same, for separate ranges.
fn keep_ranges(edit rng: Rng, case: Case) {
  wants = separate_ranges(case.count, _ => :exactly(rng.below(20)))
  rules = range.minimize(wants).rules.reversed()
  loaded = range.Table.new(rules)
  choice = case.timed(() => range.minimize_or_keep(wants, loaded))
  case.check(choice is :kept(kept) and kept.rules == rules, :not_kept)

  short = range.BarTable.of(range.Table.new(rules[1..]))
  case.check(range.minimize_or_keep_with_bars(wants, short, 1) is :replaced(_), :wrong_table_kept)
}
