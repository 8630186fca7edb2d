import ./samples { Outer }
import ./signature

test "each move is about the first difference, and a finish leaves none" (hers: Outer, its: Outer) {
  wanted = signature.parse("({hers.write()}, a, b)").type
  offered = signature.parse("({its.write()}, [b], a)", owner: :library).type
  for stage in replay(wanted, offered) {
    expect (stage.move == :finish) == (stage.focus() is none)
    if stage.move is :replace(step) and stage.focus() is some(at) {
      variable: List<Span> = [:variable(step.variable)]
      expect stage.columns[at].wanted == variable or stage.columns[at].offered == variable
    }
  }
}
