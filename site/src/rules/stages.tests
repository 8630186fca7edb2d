import ./samples { Outer }
import ./signature

test "each move is about the first difference, and a finish leaves none" (hers: Outer, its: Outer) {
  wanted = signature.parse("({hers.write()}, a, b)").type
  offered = signature.parse("({its.write()}, [b], a)", owner: :library).type
  for stage in replay(wanted, offered) {
    expect (stage.move == :finish) == (stage.focus() is none)
    if stage.move is :replace(step) and stage.focus() is some(at) {
      variable: List<Span> = [:variable(step.variable)]
      expect stage.columns[at].wanted == variable or stage.columns[at].offered == variable
    }
  }
}

test "the lined-up rows spell out the two types" (hers: Outer, its: Outer) {
  wanted = signature.parse("{hers.write()} -> a").type
  offered = signature.parse("{its.write()} -> a", owner: :library).type
  columns = replay(wanted, offered)[0].columns
  expect columns.flat_map(column => column.wanted) == spelling.spans(wanted)
  expect columns.flat_map(column => column.offered) == spelling.spans(offered)
}
