// Checks that the prefix search's work keeps in step with the size of its input.

import random
import tasks
import ../fewest { Want }
import ../prefix { Table }
import ./prefix_model { rule }

const limits = tasks.Limits { memory: 16 << 20 }

test "a default route that may go to any of many hops takes little memory" {
  var rng = random.new(1)
  hops = List.filled_by(2000, hop => hop)
  routes = hops.map(hop => {
    rule(hop.to_radix(2, 11) + rng.below(1 << 13).to_radix(2, 13), Want.exactly(hop))
  })

  wants = Table.new(prefix.codes("01", 32), routes + [rule("", Want.one_of(hops))])
  expect tasks.isolated(limits, () => prefix.minimize(wants).rules.size) == 2000
}
