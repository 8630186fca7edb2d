test "a function comes apart into what it was built from" {
  (int, text) = (named("Int"), named("Text"))
  callback = function([int], text)
  whole = function([callback, int], text)
  expect whole.arguments() == [callback, int] and whole.returned() == text
  expect int.arguments().is_empty() and int.returned() == int
}

test "variables are listed once each, and owners keep them apart" {
  hers = Variable { owner: :person, number: 0 }
  its = Variable { owner: :library, number: 0 }
  expect tuple([:variable(its), :variable(hers), :variable(its)]).variables() == [its, hers]
}

test "new variables count on from the highest number in a type, wherever that is" {
  hers: Type = :variable(Variable { owner: :person, number: 0 })
  blank: Type = :variable(Variable { owner: :blank, number: 70 })
  expect named("Int").next_number() == 0 and hers.next_number() == 1
  expect function([tuple([hers, blank])], hers).next_number() == 71
}
