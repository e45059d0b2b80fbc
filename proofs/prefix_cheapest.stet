// Shows that a table that meets some wants is one of the markings that the search's price beats.

part of prefix

spec fn are_demands_of<V: Owned + Key>(
  wants: [Rule<Want<V>>],
  palette: Palette<V>,
  demands: [Demand],
) -> Bool {
  demands.size == wants.size
    and every at, want in wants { palette.translates(want.value, demands[at]) }
}

spec fn as_marking<V: Owned + Key>(table: Table<V>, palette: Palette<V>) -> Marking {
  Marking {
    prefixes: table.index.prefixes,
    values: table.values().map(value => palette.id_of(value)),
  }
}

proof fn rival_marks<V: Owned + Key>(
  wants: Table<Want<V>>,
  palette: Palette<V>,
  demands: [Demand],
  rival: Table<V>,
) {
  require are_demands_of(wants.rules, palette, demands), meets(wants, rival)
  claim as_marking(rival, palette).meets(wants.index, demands)
}
