import ./samples

fn tidied(typed: Str) -> Text {
  query = signature.parse(typed)
  text(query.type, names_as_typed(query))
}

expect tidied("((a->b))->(List a->[b])") == "(a → b) → [a] → [b]"

expect tidied("Map (String) (Maybe (a -> _)) -> ((), a -> a)")
  == "Map Text (Maybe (a → _)) → ((), a → a)"

test "what's written reads back as the same type" (sample: samples.Outer) {
  typed = sample.write(letters: ["A", "B", "C"])
  expect signature.parse(tidied(typed)).type == signature.parse(typed).type
}

test "no two variables in a match share a name, even if she types in Greek" {
  offered = signature.parse("x -> y", owner: :library).type
  names = names_for_match(signature.parse("α -> _ -> _1 -> _"), offered)
  expect names.values() == ["α", "_1'", "_1", "_2", "α'", "β"]
}
