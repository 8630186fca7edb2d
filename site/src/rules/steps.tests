import ./library
import ./samples { Outer }
import ./signature

test "each move is about the first difference, and a finish leaves none" (hers: Outer, its: Outer) {
  wanted = signature.parse("({hers.write()}, a, b)").type
  offered = signature.parse("({its.write()}, [b], a)", owner: :library).type
  for step in replay(wanted, offered) {
    expect (step.move == :finish) == (step.focus() is none)
    if step.move is :replace(replacement) and step.focus() is some(at) {
      variable: List<Span> = [:variable(replacement.variable)]
      expect step.columns[at].wanted == variable or step.columns[at].offered == variable
    }
  }
}

test "the lined-up rows spell out the two types" (hers: Outer, its: Outer) {
  wanted = signature.parse("{hers.write()} -> a").type
  offered = signature.parse("{its.write()} -> a", owner: :library).type
  columns = replay(wanted, offered)[0].columns
  expect columns.flat_map(column => column.wanted) == spelling.spans(wanted)
  expect columns.flat_map(column => column.offered) == spelling.spans(offered)
}

test "however large the types grow, each step shows the difference that its move is about" {
  :built(_, [left, right]) = signature.parse(samples.chain([2, 2, 2, 2, 2, 2, 2, 2, 2, 3])).type
    else panic("it's a function")
  all = replay(left, right)
  expect all.size == 11 and all[10].move == :finish and all[10].focus() is none
  for step in all[..10] {
    (:replace(replacement), some(at)) =
      (step.move, step.focus()) else panic("each is a replacement")
    expect step.columns[at].wanted == [Span.variable(replacement.variable)]
    expect step.columns[at].offered == excerpt(replacement.value, place: :after_name)
  }

  expect all[8].columns.map(column => column.wanted == [ellipsis]) == [true, false, true]
}

test "the longest signature is lined up whole with every function" {
  wanted = signature.parse("T{" a".repeat(61)} -> _").type
  for entry in library.entries {
    columns = replay(wanted, entry.type)[0].columns
    expect columns.flat_map(column => column.wanted) == spelling.spans(wanted)
    expect columns.flat_map(column => column.offered) == spelling.spans(entry.type)
  }
}
