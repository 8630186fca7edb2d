import ./types { function, named, tuple }

const hers = Variable { owner: :person, number: 0 }
const its = Variable { owner: :library, number: 0 }
const a: Type = :variable(hers)
const alpha: Type = :variable(its)

fn list_of(item: Type) -> Type { :built(:list, [item]) }

test "a variable can't be two types" {
  found = unify(function([named("Int")], named("Text")), function([alpha], alpha))
  expect found.replacements == [Replacement { variable: its, value: named("Int") }]
  expect found.conflict == some(Conflict.clash(named("Text"), named("Int")))
}

test "a variable can't contain itself, even by way of another" {
  found = unify(function([a], list_of(a)), function([alpha], alpha))
  expect found.conflict == some(Conflict.cycle(hers, list_of(a)))
}

test "the person's variable is kept, whichever side it's on" {
  expect unify(a, alpha).replacements == [Replacement { variable: its, value: a }]
  expect unify(alpha, a).replacements == [Replacement { variable: its, value: a }]
}

expect unify(tuple([a, a]), tuple([a, a, a])).conflict is some(:clash(_, _))
expect unify(list_of(a), list_of(a)) == Unification {}
