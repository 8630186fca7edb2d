// What the page shows of recipes.
import test_tabs { css, open_tab }
import ../rules/library
import ../rules/plain
import ../rules/signature
import ./helpers { field }

with test_tabs

test "a search that no single function fits shows its recipes" {
  tab = open_tab("/")
  tab.type(field, "[Paper] -> [Text]")
  expect tab.texts(css(".facets p")) == ["0 of 235 functions fit"]
  expect tab.texts(css(".nothing")) == ["No single function fits this type."]
  expect tab.texts(css("hgroup h2")) == ["Two functions 6"]
  expect tab.texts(css(".recipe .adapter")) == [
    "wanted xs = List.map Paper.title xs",
    "wanted xs = List.flatMap Paper.authors xs",
    "wanted xs = Text.words (Text.show xs)",
    "wanted xs = Text.lines (Text.show xs)",
    "wanted xs = List.map Text.show xs",
    "wanted xs = List.singleton (Text.show xs)",
  ]
}

const first_card = ".recipe:first-of-type"

test "a recipe's card has both functions, what passes between them, and a line to copy" {
  tab = open_tab("/?q=[Paper] -> [Text]")
  expect tab.texts(css("{first_card} h3")) == ["List.map with Paper.title"]
  expect tab.texts(css("{first_card} .ingredient > *")) == [
    "List.map", "(α → β) → [α] → [β]", "Applies a function to every item.",
    "Paper.title", "Paper → Text", "A paper's title.",
  ]
  expect tab.texts(css("{first_card} .passed")) == ["gets Paper → Text from"]
  expect tab.texts(css("{first_card} .replacements li")) == ["α = Paper", "β = Text"]
  tab.click("Copy the call of List.map with Paper.title")
  expect tab.copied() == "wanted xs = List.map Paper.title xs" and tab.is_visible("Copied.")
}

test "a function that's used twice is drawn with different letters" {
  name = each("a", "item")
  tab = open_tab("/?q=[[[{name}]]] -> [{name}]")
  expect tab.texts(css(".recipe h3"))
    == ["List.flatten with List.flatten", "List.flatMap with List.flatten"]
  expect tab.texts(css("{first_card} .offered")) == ["[[α]] → [α]", "[[β]] → [β]"]
  expect tab.texts(css("{first_card} .replacements li")) == ["α = {name}", "β = [{name}]"]
}

test "a recipe lists the outer function's variables, then the inner's, and then her blanks" {
  tab = open_tab("/?q=[_] -> [Int] -> Map Text _")
  expect tab.texts(css("{first_card} .adapter")) == ["wanted xs ys = Map.fromList (List.zip xs ys)"]
  expect tab.texts(css("{first_card} .replacements li"))
    == ["α = Text", "β = Int", "γ = Text", "δ = Int", "_1 = Text", "_2 = Int"]
}

test "recipes come after the narrower functions, and are the same with or without them" {
  tab = open_tab("/?q=a -> Int")
  lines: List<Text> = [
    "wanted x = Text.length (Text.show x)",
    "wanted x = List.length (List.singleton x)",
  ]
  expect tab.texts(css(".recipe .adapter")) == lines
  tab.click("Show narrower functions")
  expect tab.texts(css(".recipe .adapter")) == lines and tab.count(css(".nothing")) == 0
  [narrower, last] = tab.texts(css("hgroup h2")) else panic("there should be two sections")
  expect narrower.starts_with("Narrower") and last == "Two functions 2"
}

test "with no recipe there's no section" {
  tab = open_tab("/")
  for typed in ["[(Text, Float)] -> ([Text], [Float])", "[Paper] -> _", "_ -> Chart"] {
    tab.type(field, typed)
    expect tab.count(css("#recipes, .nothing")) == 0
  }

  for typed in ["[a] -> [Float]", "([a], [b]) -> Map a b"] {
    tab.type(field, typed)
    expect tab.count(css("#recipes")) == 0
    expect tab.texts(css(".nothing")) == ["Nothing in the library fits this type."]
  }
}

test "a recipe counts once in each of its modules, and the address keeps the ticks" {
  tab = open_tab("/?q=Text -> [(Text, Int)]")
  expect tab.texts(css("#by-adjustment label")) == ["Two functions 4"]
  expect tab.texts(css("#by-module label")) == ["List 1", "Map 1", "Text 3", "Stats 3"]
  tab.click("Map 1")
  tab.click("Two functions 1")
  for each_tab in [tab, open_tab(tab.address())] {
    expect each_tab.is_checked("Map 1") and each_tab.is_checked("Two functions 1")
    expect each_tab.texts(css("hgroup h2")) == ["Two functions 1"]
    expect each_tab.texts(css(".adapter")) == ["wanted text = Map.toList (Text.wordCounts text)"]
    expect each_tab.texts(css(".passed code")) == ["Map Text Int"]
  }
}

test "ticks choose among single functions and recipes alike" {
  tab = open_tab("/?q=[[Float]] -> [Float]")
  expect tab.texts(css(".facets p")) == ["1 of 235 functions fits"]
  expect tab.texts(css("hgroup h2")) == ["More general 1", "Two functions 11"]
  expect tab.texts(css(".facets label"))
    == ["Variables filled in 1", "Two functions 11", "List 12", "Stats 6"]

  tab.click("Stats 6")
  expect tab.texts(css("hgroup h2")) == ["Two functions 6"] and tab.count(css("article")) == 6
  expect tab.texts(css(".facets p")) == ["1 of 235 functions fits, and the filters hide 1"]
  expect tab.count(css(".nothing, #recipes > button")) == 0

  tab.click("Stats 6")
  tab.click("Variables filled in 1")
  expect tab.texts(css("article h3")) == ["List.flatten"] and tab.count(css("#recipes")) == 0
}

test "a function that fits by itself is in no recipe, even while a tick hides it" {
  tab = open_tab("/?q=[[Float]] -> [Float]&only=combined")
  expect tab.texts(css("hgroup h2")) == ["Two functions 11"]
  expect not tab.screen().contains("List.flatten")
}

test "she's told when the filters hide every recipe" {
  tab = open_tab("/?q=[Paper] -> [Text]&only=Graph")
  expect tab.texts(css(".nothing"))
    == ["No single function fits this type.", "The filters hide everything that fits."]
  expect tab.count(css("#recipes")) == 0
  tab.click("Clear the filters")
  expect tab.texts(css(".nothing")) == ["No single function fits this type."]
  expect tab.count(css(".recipe")) == 6
}

test "ten recipes show, and a button adds the rest and moves the focus to them" {
  tab = open_tab("/?q=[[Float]] -> [Float]")
  first_ten = tab.texts(css(".adapter"))
  expect first_ten.size == 10
  tab.click("Show 1 more recipe")
  expect tab.texts(css(".adapter")) == first_ten + ["wanted xs = List.flatMap List.unique xs"]
  expect tab.count(css("#recipes > button")) == 0 and tab.is_focused(css(".recipe:last-of-type"))
}

test "recipes past the first ten stay until the signature changes, whatever is ticked" {
  tab = open_tab("/?q=[[Float]] -> [Float]")
  tab.click("Show 1 more recipe")
  tab.click("Variables filled in 1")
  tab.click("Clear the filters")
  tab.paste(field, " ")
  tab.paste(field, "->")
  expect tab.count(css(".recipe")) == 11 and tab.is_visible(css("#still-showing"))

  tab.type(field, "Map k _ -> Map k _ -> Map k _")
  expect tab.count(css(".recipe")) == 10 and tab.is_visible("Show 16 more recipes")
  tab.type(field, "[[Float]] -> [Float]")
  expect tab.count(css(".recipe")) == 10
}

test "the first ten recipes are taken from what the ticks let through" {
  // Of this search's 17 recipes, the last is the only one from Result.
  tab = open_tab("/?q=Int -> [Float] -> [Float]&only=Result")
  expect tab.texts(css("article h3")) == ["Result.withDefault with Result.fail"]
  tab.click("List 17")
  expect tab.count(css(".recipe")) == 10 and tab.is_visible("Show 6 more recipes")
}

test "an example shows recipes" {
  tab = open_tab("/")
  tab.click("titles, by two functions")
  expect tab.texts(css("article h3"))[0] == "List.map with Paper.title"
}

test "a long list of recipes is drawn whole, in the plain version's order, after the exact matches" {
  set_time_limit(120s)
  typed = "[_] -> [_]"
  expected = plain.recipes(signature.parse(typed).type, library.entries)
  tab = open_tab("/?q={typed}")
  tab.click("Show {expected.size - 10} more recipes")
  headings = tab.texts(css("hgroup h2"))
  expect headings[0].starts_with("Exact") and headings.last() == "Two functions {expected.size}"
  titles = tab.texts(css("article h3"))
  expect titles[titles.size - expected.size..]
    == expected.map(each => "{each.outer} with {each.inner}")
}
