// Random wants over the values 0, 1, 2 and so on, for both rule styles.

import random { Rng }
import ../fewest { Want }

// `gaps` is how likely it is that no match is required.
pub fn random_want(edit rng: Rng, value_count: Size, gaps: F64) -> Want<Int> {
  if rng.chance(gaps) { return :no_match }

  values = List.filled_by(rng.between(1, 3), _ => rng.below(value_count))
  match rng.below(10) {
    0 => :anything
    1 => :no_match_or(values)
    2..=4 => :one_of(values)
    else => :exactly(values[0])
  }
}

// As `fewest.is_acceptable`, written another way for the models.
pub fn allows(want: Want<Int>?, outcome: Int?) -> Bool {
  allowed: List<Int?> = match want {
    none | some(:no_match) => [none]
    some(:exactly(value)) => [value]
    some(:one_of(values)) => values.map(value => some(value))
    some(:no_match_or(values)) => values.map(value => some(value)) + [none]
    some(:anything) => [outcome]
  }

  allowed.has(outcome)
}
