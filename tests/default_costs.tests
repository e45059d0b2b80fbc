// A rule costs 1 wherever the caller leaves its cost out.

import ../prefix
import ../range
import ./prefix_model
import ./range_model

test "a range table costs as much as it has rules" {
  table = range.Table.new([range_model.rule(5, 6, Text("b")), range_model.rule(0, 9, Text("a"))])
  expect table.cost() == 2 and range.Table<Text>.new([]).cost() == 0
}

test "a prefix table costs as much as it has rules" {
  table = prefix.Table.new(:paths('/'), [
    prefix_model.rule("src", Text("core")),
    prefix_model.rule("src/ui", Text("web")),
    prefix_model.rule("docs", Text("web")),
  ])

  expect table.cost() == 3 and prefix.Table<Text>.new(:paths('/'), []).cost() == 0
}
