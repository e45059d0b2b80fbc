// Checks that the prefix search's work keeps in step with the size of its input.

import random
import tasks
import ../fewest { Want }
import ../prefix { Table }
import ./prefix_model { rule }

const limits = tasks.Limits { memory: 16 << 20 }

test "a default route that may go to any of many hops takes little memory" {
  var rng = random.new(1)
  hops = List.filled_by(2000, hop => hop)
  routes = hops.map(hop => {
    rule(hop.to_radix(2, 11) + rng.below(1 << 13).to_radix(2, 13), Want.exactly(hop))
  })

  wants = Table.new(prefix.codes("01", 32), routes + [rule("", Want.one_of(hops))])
  expect tasks.isolated(limits, () => prefix.minimize(wants).rules.size) == 2000
}

// What the narrow regions want, beside a broad one that accepts the values from 0 up.
type Narrow = one_of_those | another_value | one_other_value | either_kind | any_outcome

fn want_for(narrow: Narrow, region: Int) -> Want<Int> {
  match narrow {
    :one_of_those => :exactly(region)
    :another_value => :exactly(-1 - region)
    :one_other_value => :exactly(-1)
    :either_kind => :one_of([region, -1 - region])
    :any_outcome => :anything
  }
}

test "a want's values aren't stored again for each region inside it" {
  space = each(prefix.codes("01", 32), :text, :paths('0'))
  values = List.filled_by(2000, value => value)
  broad = each(Want.one_of(values), :no_match_or(values))
  narrow = each(Narrow.all)
  cost_step = each(0, 1)

  var rng = random.new(1)
  regions = values.map(region => {
    rule("1" + region.to_radix(2, 11) + rng.below(16).to_radix(2, 4), want_for(narrow, region))
  })

  // The same want is given twice, so that one region with many values lies inside another.
  wants = Table.new(space, regions + [rule("", broad), rule("10", broad)])
  _ = tasks.isolated(limits, () => {
    prefix.minimize(wants, value => u32(1 + cost_step * value.floor_mod(7))).rules.size
  })
}
