test "a replacement reaches every occurrence, including those that an earlier replacement put there" {
  (a, b) = (Variable { owner: :person, number: 0 }, Variable { owner: :person, number: 1 })
  int = types.named("Int")
  replacements = [
    Replacement { variable: a, value: :variable(b) },
    Replacement { variable: b, value: int },
  ]
  whole = types.tuple([:variable(a), :variable(b), :variable(a)])
  expect apply(whole, replacements) == types.tuple([int, int, int])
  expect contains(whole, a) and not contains(apply(whole, replacements[..1]), a)
}
