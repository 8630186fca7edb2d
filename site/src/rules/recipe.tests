import ./adapter
import ./helpers { entry_called }
import ./signature
import ./spelling

// The line of code, the type that's passed, and then the replacements.
fn tried(
  typed: Str,
  outer: Str,
  inner: Str,
  before: [Int] = [],
  inside: [Int] = [],
  after: [Int] = [],
) -> List<Text> {
  parsed = signature.parse(typed)
  recipe = attempt(parsed.type, entry_called(outer), entry_called(inner), Call {
    before,
    inside,
    after,
  }) else return []

  names = spelling.names_for_recipe(parsed, recipe)
  [adapter.recipe_definition(recipe), spelling.text(recipe.passed, names)]
    + recipe.shown_replacements.map(
      each => "{names[each.variable]} = {spelling.text(each.value, names)}"
    )
}

test "the inner function can be passed whole, partly given or finished" {
  expect tried("[Paper] -> [Text]", "List.map", "Paper.title", after: [0])
    == ["wanted xs = List.map Paper.title xs", "Paper → Text", "α = Paper", "β = Text"]
  expect tried("[Float] -> Int -> [Text]", "List.map", "Number.format", inside: [1], after: [0])
    == ["wanted xs n = List.map (Number.format n) xs", "Float → Text", "α = Float", "β = Text"]
  expect tried("[Float] -> Int -> [Text]", "List.repeat", "Text.show", before: [1], inside: [0])
    == ["wanted xs n = List.repeat n (Text.show xs)", "Text", "α = Text", "β = [Float]"]
}

test "a function that's used twice has different variables each time" {
  expect tried("[[[a]]] -> [a]", "List.flatten", "List.flatten", inside: [0])
    == ["wanted xs = List.flatten (List.flatten xs)", "[[a]]", "α = a", "β = [a]"]
}

test "there are letters for the two functions with the most variables, and they aren't hers" {
  typed = "(A -> B) -> (C -> D) -> (E -> θ) -> ((A, C), E) -> ((B, D), θ)"
  expect tried(typed, "Pair.mapBoth", "Pair.mapBoth", inside: [0, 1], after: [2, 3])[2..]
    == ["α = (A, C)", "β = (B, D)", "γ = E", "δ = θ", "ε = A", "ζ = B", "η = C", "θ' = D"]
  expect library.entries.all(each => each.type.variables().size <= 4)
}

test "her blanks are filled, and her variables aren't" {
  expect tried("[_] -> [_]", "List.map", "Paper.title", after: [0])[2..]
    == ["α = Paper", "β = Text", "_1 = Paper", "_2 = Text"]
  expect tried(each("[a] -> [Text]", "[Paper] -> [a]"), "List.map", "Paper.title", after: [0]) == []
}

test "no type contains itself, even by way of both functions" {
  typed = "Map k _ -> Map k _ -> Map k _"
  expect tried(typed, "Map.merge", "List.append", after: [0, 1])[1] == "[γ] → [γ] → [γ]"
  expect tried(typed, "Map.merge", "List.prepend", after: [0, 1]) == []
}
