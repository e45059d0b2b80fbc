// Shortens a table of postcodes in both rule styles, and then one of folder owners.

import ../convert
import ../fewest { Cost, Want }
import ../prefix
import ../range

table Depot | cost: Cost {
  north     | 1
  south     | 1
  air       | 5  // Each air rule needs a contract of its own.
}

fn postcodes(low: Int, high: Int, take want: Want<Depot>) -> range.Rule<Want<Depot>> {
  range.Rule { low, high, value: want }
}

fn route_parcels() {
  // Postcodes that aren't listed must have no match.
  wants = range.Table.new([
    postcodes(1000, 1199, :exactly(:north)),
    postcodes(1200, 1209, :exactly(:air)),
    postcodes(1210, 1219, :exactly(:south)),
    postcodes(1220, 1299, :exactly(:air)),
    postcodes(1300, 1599, :one_of([:south, :north])),
    postcodes(1600, 1699, :anything),
    postcodes(1700, 1999, :exactly(:north)),
    postcodes(3000, 3999, :exactly(:south)),
  ])

  by_range = range.minimize(wants, depot => depot.cost)
  Console.print("As ranges, at a cost of {by_range.cost(depot => depot.cost)}:")
  for rule in by_range.rules { Console.print("  {rule.low}-{rule.high} {rule.value}") }

  digits = prefix.codes("0123456789", 4)
  by_prefix = prefix.minimize(convert.to_prefixes(wants, digits), depot => depot.cost)
  Console.print("As prefixes, at a cost of {by_prefix.cost(depot => depot.cost)}:")
  for rule in by_prefix.rules {
    Console.print("  {rule.prefix.pad_end(4, '*')} {rule.value}")
  }

  differences = range.compare(by_range, convert.to_ranges(by_prefix))
  Console.print("The two have {differences.size} differences.")
}

fn assign_owners() {
  files = ["src/ui/a.js", "src/ui/b.js", "src/ui/pay.js", "src/db/x.sql", "src/db/y.sql"]
  owners = ["web", "web", "billing", "data", "data"]
  var wants = List.filled_by(files.size, at => {
    prefix.Rule<Want<Text>> { prefix: files[at], value: :exactly(owners[at]) }
  })

  // Files that don't exist yet may go to anyone, but only under src.
  wants.push(prefix.Rule { prefix: "src/", value: :anything })
  table = prefix.minimize(prefix.Table.new(:paths('/'), wants))
  Console.print("Owners:")
  for rule in table.rules { Console.print("  {rule.prefix} {rule.value}") }

  flat = prefix.Table<Text>.new(:paths('/'), table.rules.filter(rule => rule.value != "billing"))
  for change in prefix.compare(table, flat) {
    Console.print("Without billing, {change.prefix} goes to {change.right else "nobody"}.")
  }
}

fn main() {
  route_parcels()
  assign_owners()
}
