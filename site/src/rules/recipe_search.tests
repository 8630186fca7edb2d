import ./adapter
import ./helpers { recipes_for }
import ./signature

fn lines(typed: Str) -> List<Text> {
  recipes_for(signature.parse(typed).type).map(recipe => adapter.recipe_definition(recipe))
}

fn called(typed: Str) -> List<Text> {
  lines(typed).map(line => line.cut_text(" = ").1 else panic("{line} defines nothing"))
}

test "recipes with a function that takes anything come last, even if they replace less" {
  expect called("[Paper] -> [Text]") == [
    "List.map Paper.title xs",
    "List.flatMap Paper.authors xs",
    "Text.words (Text.show xs)",
    "Text.lines (Text.show xs)",
    "List.map Text.show xs",
    "List.singleton (Text.show xs)",
  ]
  expect called("Text -> [(Text, Int)]") == [
    "Stats.frequencies (Text.words text)",
    "Stats.frequencies (Text.lines text)",
    "Map.toList (Text.wordCounts text)",
    "Stats.frequencies (List.singleton text)",
  ]
}

test "her arguments go to either function, in any order" {
  expect lines("[Float] -> Int -> [Text]")
    == ["wanted xs n = List.map (Number.format n) xs", "wanted xs n = List.repeat n (Text.show xs)"]
  expect called("[b] -> [a] -> Map a b")
    == ["Map.fromList (List.zip ys xs)", "Map.fromList (List.cross ys xs)"]
}

test "one function can be both the outer and the inner" {
  expect called(each("[[[a]]] -> [a]", "[[[item]]] -> [item]"))
    == ["List.flatten (List.flatten xs)", "List.flatMap List.flatten xs"]
}

test "a function that fits by itself is in no recipe" {
  found = called("[[Float]] -> [Float]")
  expect found.size == 11 and not found.any(call => call.contains("List.flatten"))
  expect found[..4] == [
    "List.map Stats.sum xs",
    "List.map Stats.mean xs",
    "List.map Stats.median xs",
    "List.map Stats.deviation xs",
  ]
  expect found[10] == "List.flatMap List.unique xs"
}

test "the inner function lacks just as many arguments as its place takes" {
  found = called("[Paper] -> Map _ [Paper]")
  expect found.size == 11 and not found.has("Map.groupBy Paper.cites xs")
  expect found[..3]
    == ["Map.groupBy Paper.title xs", "Map.groupBy Paper.published xs", "Map.invert (Map.tally xs)"]
}

test "no recipe needs a type that contains itself" {
  found = called("Map k _ -> Map k _ -> Map k _")
  expect found.size == 26 and found.has("Map.merge List.append map other")
  expect not found.any(call => call.starts_with("Map.merge List.prepend"))
}

test "her variables are never replaced, and a narrower function can be used" {
  expect called("a -> Int") == ["Text.length (Text.show x)", "List.length (List.singleton x)"]
  found = called("[a] -> [a] -> [a]")
  expect found.size == 8 and found[0] == "List.take (List.length xs) ys"
}

test "some signatures have no recipe" {
  typed = each(
    "[(Text, Float)] -> ([Text], [Float])",
    "[a] -> [Float]",
    "([a], [b]) -> Map a b",
    "[Paper] -> _",
    "_ -> Chart",
  )
  expect called(typed) == []
}

test "no recipe is sought for no argument or five, or for a bare blank among others" {
  expect called("Int -> Char -> Int -> Text -> Text")
    .has("Text.padLeft n char (Text.repeat m text)")

  // Otherwise the first would have that same pair, and the second would have Text.padLeft twice.
  expect called("Int -> Char -> _ -> Text -> Text") == []
  expect called("Int -> Char -> Int -> Char -> Text -> Text") == []
  expect called("Text") == []
}

// The one recipe in a library of just these two types.
fn best_call(typed: Str, outer: Str, inner: Str) -> Text {
  entries = [("outer", outer), ("inner", inner)].map(((name, written)) => {
    Entry { module: "M", name, type: signature.parse(written, owner: :library).type, summary: "" }
  })

  [recipe] = find(signature.parse(typed).type, entries, []) else panic("there should be one")
  adapter.recipe_definition(recipe)
}

test "in a tie the inner takes the earlier place, and then her earlier argument goes first" {
  expect best_call("A -> A -> R", "A -> A -> R", "A -> A") == "wanted x y = M.outer (M.inner x) y"
  expect best_call("A -> B -> A -> R", "a -> X -> b -> R", "A -> X")
    == "wanted x y z = M.outer x (M.inner z) y"
}
