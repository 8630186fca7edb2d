// The nearby searches.
import test_tabs { css, open_tab }
import ./helpers { field, single_names }

with test_tabs

test "a search that finds nothing leads to one that does" {
  tab = open_tab("/")
  tab.type(field, "[item] -> item")
  expect tab.is_visible("Nothing in the library fits this type.")
  expect tab.texts(css("#nearby span")) == [
    "If there may be no answer: List.first, List.last, Stats.mode",
    "If the answer is random: Random.pick",
  ]

  tab.click(css("#nearby code", text: "[item] -> Maybe item"))
  expect tab.texts(css(single_names)) == ["List.first", "List.last", "Stats.mode"]

  tab.type(field, "[Float] -> Maybe Float")
  expect tab.texts(css("#nearby span"))
    == ["If there's always an answer: Stats.sum, Stats.mean, Stats.median and 1 more"]
}

test "a type with no arrow leads to the functions that take it" {
  tab = open_tab("/?q=Paper")
  tab.click(css("#nearby code", text: "Paper -> _"))
  expect tab.texts(css(".group-exact h3"))
    == ["Paper.title", "Paper.authors", "Paper.published", "Paper.references", "Paper.cites"]
}

const other_way_round = "If the inner pairs are the other way round"

test "a pair that's the other way round leads to the function that takes it" {
  tab = open_tab("/")
  tab.type(field, "[(Float, Text)] -> Chart")
  expect tab.texts(css(".nothing")) == ["Nothing in the library fits this type."]
  expect tab.texts(css("#nearby a > *"))
    == ["[(Text, Float)] -> Chart", "{other_way_round}: Plot.bars"]
  tab.click(css("#nearby a"))
  expect tab.texts(css(".group-exact h3")) == ["Plot.bars"]
}

test "inner pairs are turned wherever they are, and her variables keep their names" {
  (typed, turned, finds) = each(
    ("[item] -> Maybe ([item], item)", "[item] -> Maybe (item, [item])", "List.uncons"),
    ("(s -> Maybe (s, x)) -> s -> [x]", "(s -> Maybe (x, s)) -> s -> [x]", "List.unfold"),
    (
      "[(Float, group)] -> Map group Float",
      "[(group, Float)] -> Map group Float",
      "Stats.meanByGroup, Map.fromList",
    ),
    ("[a] -> [(a, Int)]", "[a] -> [(Int, a)]", "List.numbered"),
  )
  tab = open_tab("/?q={typed}")
  expect tab.texts(css("#nearby a > *")) == [turned, "{other_way_round}: {finds}"]
  if finds == "List.numbered" {
    expect tab.texts(css(".group-exact h3")) == ["Stats.frequencies"]
  }
}

test "turned pairs aren't offered if they find nothing new, and triples aren't turned" {
  typed = each(
    "[(a, b)] -> ([a], [b])",
    "[(Text, Float)] -> ([Text], [Float])",
    "[(Float, Float)] -> Chart",
    "[(Int, Text, Float)] -> ([Text], [Int], [Float])",
  )
  tab = open_tab("/?q={typed}")
  expect tab.is_visible(css(".results")) and tab.count(css("#nearby")) == 0
}

test "turned pairs are offered last, and list what they named whatever was ticked" {
  tab = open_tab("/?q=[a] -> Maybe ([a], _)&only=Graph")
  expect tab.texts(css("#nearby span"))
    == ["If there's always an answer: Pair.twin", "{other_way_round}: List.uncons"]
  tab.click(css("#nearby code", text: "[a] -> Maybe (_, [a])"))
  expect tab.texts(css(single_names)) == ["List.uncons"]
}

test "a nearby search goes once the narrower functions show all that it finds" {
  tab = open_tab("/?q=[(b, a)] -> Map a b")
  expect tab.texts(css("#nearby a > *"))
    == ["[(a, b)] -> Map a b", "{other_way_round}: Map.fromList"]
  tab.click("Show narrower functions")
  expect tab.texts(css(".group-narrower h3")) == ["Map.fromList", "Stats.meanByGroup"]
  expect tab.count(css("#nearby")) == 0
}
