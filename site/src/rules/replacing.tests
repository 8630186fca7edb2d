test "a step reaches every occurrence, including those that an earlier step put there" {
  (a, b) = (Variable { owner: :person, number: 0 }, Variable { owner: :person, number: 1 })
  int = types.named("Int")
  steps = [
    Replacement { variable: a, value: :variable(b) },
    Replacement { variable: b, value: int },
  ]
  whole = types.tuple([:variable(a), :variable(b), :variable(a)])
  expect apply(whole, steps) == types.tuple([int, int, int])
  expect contains(whole, a) and not contains(apply(whole, steps[..1]), a)
}
