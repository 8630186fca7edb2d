// What the page shows of recipes. The rest of it is tested in app.tests.
import test_tabs { css, open_tab }

with test_tabs

test "a search that no single function fits shows its recipes" {
  tab = open_tab("/")
  tab.type("Type signature", "[Paper] -> [Text]")
  expect tab.texts(css(".facets p")) == ["0 of 235 functions fit"]
  expect tab.texts(css(".nothing")) == ["No single function fits this type."]
  expect tab.texts(css("hgroup h2")) == ["Two functions 6"]
  expect tab.texts(css(".recipe .adapter")) == [
    "wanted xs = List.map Paper.title xs",
    "wanted xs = List.flatMap Paper.authors xs",
    "wanted xs = Text.words (Text.show xs)",
    "wanted xs = Text.lines (Text.show xs)",
    "wanted xs = List.map Text.show xs",
    "wanted xs = List.singleton (Text.show xs)",
  ]
}

const first_card = ".recipe:first-of-type"

test "a recipe's card has both functions, what passes between them, and a line to copy" {
  tab = open_tab("/?q=[Paper] -> [Text]")
  expect tab.texts(css("{first_card} h3")) == ["List.map with Paper.title"]
  expect tab.texts(css("{first_card} .ingredient > *")) == [
    "List.map", "(α → β) → [α] → [β]", "Applies a function to every item.",
    "Paper.title", "Paper → Text", "A paper's title.",
  ]
  expect tab.texts(css("{first_card} .passed")) == ["gets Paper → Text from"]
  expect tab.texts(css("{first_card} .replacements li")) == ["α = Paper", "β = Text"]
  tab.click("Copy the call of List.map with Paper.title")
  expect tab.copied() == "wanted xs = List.map Paper.title xs" and tab.is_visible("Copied.")
}

test "a function that's used twice is drawn with different letters" {
  name = each("a", "item")
  tab = open_tab("/?q=[[[{name}]]] -> [{name}]")
  expect tab.texts(css(".recipe h3"))
    == ["List.flatten with List.flatten", "List.flatMap with List.flatten"]
  expect tab.texts(css("{first_card} .offered")) == ["[[α]] → [α]", "[[β]] → [β]"]
  expect tab.texts(css("{first_card} .replacements li")) == ["α = {name}", "β = [{name}]"]
}

test "recipes come after the narrower functions, and are the same with or without them" {
  tab = open_tab("/?q=a -> Int")
  lines: List<Text> = [
    "wanted x = Text.length (Text.show x)",
    "wanted x = List.length (List.singleton x)",
  ]
  expect tab.texts(css(".recipe .adapter")) == lines
  tab.click("Show narrower functions")
  expect tab.texts(css(".recipe .adapter")) == lines and tab.count(css(".nothing")) == 0
  [narrower, last] = tab.texts(css("hgroup h2")) else panic("there should be two sections")
  expect narrower.starts_with("Narrower") and last == "Two functions 2"
}

test "with no recipe there's no section" {
  tab = open_tab("/")
  for typed in ["[(Text, Float)] -> ([Text], [Float])", "[Paper] -> _", "_ -> Chart"] {
    tab.type("Type signature", typed)
    expect tab.count(css("#recipes, .nothing")) == 0
  }

  for typed in ["[a] -> [Float]", "([a], [b]) -> Map a b"] {
    tab.type("Type signature", typed)
    expect tab.count(css("#recipes")) == 0
    expect tab.texts(css(".nothing")) == ["Nothing in the library fits this type."]
  }
}

test "a recipe's card fits a phone, however long her names are" {
  set_time_limit(120s)
  long = "Long".repeat(40)
  typed =
    each("[{long}] -> Int -> [Text]", "Map k _ -> Map k _ -> Map k _", "[(Text, Float)] -> Maybe _")
  tab = open_tab("/?q={typed}")
  tab.resize(360, 800)
  expect tab.count(css(".recipe")) > 0
  expect not tab.overflows_horizontally(css("html, .recipe, .recipe > *, .recipe p"))
}
