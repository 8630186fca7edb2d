import ./plain
import ./samples
import ./tokens

fn tidied(typed: Str) -> Text {
  parsed = signature.parse(typed)
  text(parsed.type, names_as_typed(parsed))
}

expect tidied("((a->b))->(List a->[b])") == "(a → b) → [a] → [b]"

expect tidied("Map (String) (Maybe (a -> _)) -> ((), a -> a)")
  == "Map Text (Maybe (a → _)) → ((), a → a)"

// A variable's number is its first word's position, which changes when spare brackets are dropped.
fn renumbered(typed: Str) -> Type {
  whole = signature.parse(typed).type
  var in_order = Map<Variable, Type>()
  for number, variable in whole.variables() {
    in_order[variable] = :variable(Variable { ..variable, number })
  }

  plain.filled(whole, in_order)
}

test "what's written reads back as the same type" (sample: samples.Outer) {
  for typed in [sample.write(), sample.write(letters: ["A", "B", "C"])] {
    expect renumbered(tidied(typed)) == renumbered(typed)
  }
}

test "no two variables in a match share a name, even if she types in Greek" {
  offered = signature.parse("x -> y", owner: :library).type
  parsed = signature.parse("α -> _ -> _1 -> _")
  names = names_for_match(parsed, parsed.type, offered)
  expect names.values() == ["α", "_1'", "_1", "_2", "α'", "β"]
}

test "a type that she can write is drawn whole" {
  last = tokens.max_tokens - 1
  typed =
    each("T{" a".repeat(last)}", "T{" (List a)".repeat(last / 4)}", "a{"->a".repeat(last / 2)}")
  whole = signature.parse(typed).type
  expect excerpt(whole) == spans(whole)
}

test "a type is cut only past 200 spans, and then ends with an ellipsis" {
  (int, unit) = (types.named("Int"), types.tuple([]))
  longest: Type = :built(:named("T"), List.filled(98, int) + [unit])
  expect spans(longest).size == 200 and excerpt(longest) == spans(longest)

  longer: Type = :built(:named("T"), List.filled(100, int))
  expect spans(longer).size == 201 and excerpt(longer) == spans(longer)[..199] + [Span.sign("…")]
}
