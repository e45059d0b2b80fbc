import random
import ../fewest { Want }
import ../range { Clash, Listed, Rule, Table }
import ./range_model { do_clash, rule }

type Wants = List<Rule<Want<Text>>>

fn road(low: Int, high: Int) -> Rule<Want<Text>> { rule(low, high, :exactly("road")) }
fn air(low: Int, high: Int) -> Rule<Want<Text>> { rule(low, high, :exactly("air")) }
fn no_match(low: Int, high: Int) -> Rule<Want<Text>> { rule(low, high, :no_match) }

// The positions that the check names, which have to come with the right bounds.
fn clash_in<V: Owned + Copy + Equal>(wants: List<Rule<Want<V>>>) -> (Int, Int)? {
  range.check_wants(Table.new(wants)) catch Clash(clash) {
    for named in [clash.earlier, clash.later] {
      expect (named.low, named.high) == (wants[named.position].low, wants[named.position].high)
    }

    return (clash.earlier.position, clash.later.position)
  }

  none
}

test "an exception has to come before the broader range" {
  expect range.check_wants(Table.new([road(0, 99), no_match(50, 59)])) fails Clash {
    earlier: Listed { position: 0, low: 0, high: 99 },
    later: Listed { position: 1, low: 50, high: 59 },
  }

  expect clash_in([no_match(50, 59), road(0, 99)]) is none
}

test "ranges clash if they cross, share one key, have the same keys or follow `otherwise`" {
  wants = each<Wants>(
    [rule(0, 99, :one_of(["a", "b"])), rule(50, 149, :one_of(["b", "c"]))],
    [road(0, 99), no_match(90, 109)],
    [no_match(90, 109), road(0, 99)],
    [road(0, 50), air(50, 99)],
    [road(0, 99), air(0, 99)],
    [range.otherwise(:anything), air(50, 99)],
  )

  expect clash_in(wants) == (0, 1)
}

test "ranges clash however far apart they're listed, and whatever hides their keys" {
  expect clash_in([road(0, 99), air(200, 299), road(300, 399), air(99, 99)]) == (0, 3)
  expect clash_in([no_match(50, 50), road(0, 50), air(50, 99)]) == (1, 2)
  expect clash_in([road(3, 6), air(0, 9), road(5, 5)]) == (1, 2)
  expect clash_in([air(40, 60), road(0, 100), road(0, 50)]) == (0, 2)
}

test "equal wants may overlap in any way, and an exception may share an end" {
  wants = each<Wants>(
    [],
    [road(0, 99), road(90, 109), road(0, 99)],
    [road(0, 49), air(50, 99), no_match(0, 99), range.otherwise(:anything)],
  )

  expect clash_in(wants) is none
}

test "wants differ by `==`, even if they accept the same outcomes" {
  (a, b) = each<(Want<F64>, Want<F64>)>(
    (:exactly(1.0), :one_of([1.0])),
    (:one_of([1.0, 2.0]), :one_of([2.0, 1.0])),
    (:exactly(0.0 / 0.0), :exactly(0.0 / 0.0)),
  )

  expect clash_in([rule(0, 9, a), rule(0, 9, b)]) == (0, 1)
  expect clash_in([rule(0, 8, a), rule(0, 9, b)]) is none
}

test "ranges may reach either end of the Ints" {
  (lowest, highest) = (Int.min_value(), Int.max_value())
  narrow = each(road(lowest, lowest), road(highest, highest), road(lowest + 1, highest))
  expect clash_in([narrow, air(lowest, highest)]) is none
  expect clash_in([air(lowest, highest), narrow]) == (0, 1)
  expect clash_in([road(lowest, highest), air(lowest, highest)]) == (0, 1)
}

fn minimized(wants: Wants) -> List<Rule<Text>> { range.minimize(Table.new(wants)).rules }

// The keys on which the table 0-99 road goes against the wants.
fn wrong_on_road(wants: Wants) -> List<(Int, Int)> {
  table = Table<Text>.new([rule(0, 99, "road")])
  range.violations(Table.new(wants), table).map(found => (found.low, found.high))
}

test "wants that overrule each other get neither a table nor a clean report" {
  wants = each<Wants>(
    [road(0, 99), no_match(50, 59)],
    [road(0, 99), no_match(90, 109)],
    [range.otherwise(:anything), air(50, 99)],
  )

  earlier = Listed { position: 0, low: wants[0].low, high: wants[0].high }
  later = Listed { position: 1, low: wants[1].low, high: wants[1].high }
  expect minimized(wants) fails Clash(clash) and clash == Clash { earlier, later }
  expect wrong_on_road(wants) fails Clash(clash) and clash == Clash { earlier, later }
}

test "a clash is reported before wants that are impossible" {
  expect minimized([road(0, 99), no_match(50, 59), rule(200, 200, :one_of([]))]) fails Clash {
    earlier: Listed { position: 0, low: 0, high: 99 },
    later: Listed { position: 1, low: 50, high: 59 },
  }
}

test "an exception replaces the broader want for its keys" {
  wants = [no_match(50, 59), road(0, 99)]
  expect minimized(wants) == [rule(0, 49, "road"), rule(60, 99, "road")]
  expect wrong_on_road(wants) == [(50, 59)]
}

test "equal wants that overlap are minimized as one" {
  expect minimized([road(0, 99), road(90, 109), road(0, 99)]) == [rule(0, 109, "road")]
}

test "exceptions may take all of a want's keys" {
  expect minimized([road(0, 49), air(50, 99), no_match(0, 99), range.otherwise(:anything)])
    == [rule(0, 49, "road"), rule(50, 99, "air")]
}

test "the first range still wins in the runs of wants, and in an ordinary table" {
  expect minimized(Table.new([road(0, 99), no_match(50, 59)]).runs()) == [rule(0, 99, "road")]
  table = Table<Text>.new([rule(0, 99, "road"), rule(50, 59, "air")])
  expect range.shrink(table).rules == [rule(0, 99, "road")] and table.unused_rules() == [1]
}

// Each range is kept only if it clashes with none so far, since most random lists have a clash.
test "a clash is found just when the model has one, and never among runs" (seed: u32) {
  set_time_limit(120s)
  var rng = random.new(seed), kept = List<Rule<Want<Int>>>()
  for _ in 0..60 {
    (low, at) = (rng.between(-8, 8), rng.between(0, kept.size))
    added = rule(low, low + rng.below(rng.between(1, 16)), Want.exactly(rng.below(3)))
    var wants = copy kept
    wants.insert(at, added)
    expect clash_in(Table.new(wants).runs()) is none
    if clash_in(wants) is some((earlier, later)) {
      expect earlier < later and do_clash(wants[earlier], wants[later])
    } else {
      expect not kept[..at].any(earlier => do_clash(earlier, added))
      expect not kept[at..].any(later => do_clash(added, later))
      kept = wants
    }
  }
}
