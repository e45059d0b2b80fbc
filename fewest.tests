fn accepted(want: Want<Int>) -> List<Int?> {
  outcomes: List<Int?> = [none, 1, 2, 3]
  outcomes.filter(outcome => want.accepts(outcome))
}

test accepted {
  :exactly(2)       => [2]
  :one_of([3, 1])   => [1, 3]
  :one_of([])       => []
  :no_match         => [none]
  :no_match_or([3]) => [none, 3]
  :anything         => [none, 1, 2, 3]
}
