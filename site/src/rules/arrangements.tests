import ./library
import ./signature
import ./spelling

fn tried(typed: Str, offered: Str) -> List<Text> {
  parsed = signature.parse(typed)
  all(parsed.type, signature.parse(offered).type).map(way => {
    wanted = spelling.text(way.wanted(), spelling.names_as_typed(parsed))
    "{wanted}, {crossings(way.passed)}{if way.regroups() { ", regrouped" } else { "" }}"
  })
}

test "every other order is tried" {
  expect tried("a -> b -> c -> r", "x -> y -> z -> r") == [
    "a → c → b → r, 1", "b → a → c → r, 1", "b → c → a → r, 2", "c → a → b → r, 2",
    "c → b → a → r, 3",
  ]
  expect tried("a -> r", "x -> r").is_empty() and tried("r", "x -> r").is_empty()
}

test "her tuples are opened" {
  expect tried("(a, b) -> r", "x -> y -> r")
    == ["a → b → r, 0, regrouped", "b → a → r, 1, regrouped"]
}

test "a tuple is made only where the function has one" {
  expect tried("a -> b -> r", "x -> r") == ["b → a → r, 1"]
  expect tried("a -> b -> r", "(x, y) -> r")
    == ["b → a → r, 1", "(a, b) → r, 0, regrouped", "(b, a) → r, 1, regrouped"]
  expect tried("(a, b) -> r", "(x, y) -> r").has("(b, a) → r, 1")
}

test "a result is swapped only if both are pairs" {
  expect tried("a -> (b, c)", "x -> (y, z)") == ["a → (c, b), 0"]
  expect tried("a -> (b, c)", "x -> y").is_empty()
}

test "four values are rearranged, but five aren't" {
  expect tried("a -> b -> c -> d -> r", "x -> r").size == 23
  expect tried("a -> b -> c -> d -> e -> r", "x -> r").is_empty()
}

test "no function in the library is over the limit" {
  expect library.entries.all(entry => value_count(entry.type) <= max_values)
}
