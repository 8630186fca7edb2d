// The facets' ticks and counts. How recipes are counted is in recipes.tests.
import test_tabs { css, open_tab }
import ./helpers { field, put, single_names }

with test_tabs

test "facets count and narrow the results" {
  tab = open_tab("/")
  tab.type(field, "Int -> [Float] -> [Float]")
  expect tab.texts(css(single_names)) == [
    "List.take", "List.drop", "Stats.movingAverage", "Pair.second", "Function.always", "Pair.first",
  ]
  expect tab.texts(css("#by-module label"))
    == ["List 17", "Pair 4", "Maybe 1", "Result 1", "Function 1", "Number 3", "Stats 5", "Random 1"]
  expect tab.texts(css("#by-adjustment label")) == [
    "Variables filled in 5",
    "Arguments reordered 3",
    "Tuple packed or opened 2",
    "Two functions 17",
  ]

  tab.click("Arguments reordered 3")
  expect tab.texts(css("#by-module label"))
    == ["List 0", "Pair 1", "Maybe 0", "Result 0", "Function 1", "Number 0", "Stats 1", "Random 0"]
  tab.click("Pair 1")
  tab.click("Stats 1")
  tab.reload()
  expect tab.texts(css(single_names)) == ["Stats.movingAverage", "Pair.first"]
  expect tab.texts(css("hgroup h2")) == ["Rearranged 2"]
  expect tab.texts(css("#by-adjustment label")) == [
    "Variables filled in 2",
    "Arguments reordered 2",
    "Tuple packed or opened 2",
    "Two functions 6",
  ]
  expect tab.texts(css(".facets p")) == ["6 of 235 functions fit, and the filters hide 4"]

  tab.click("Pair 1")
  expect tab.texts(css(single_names)) == ["Stats.movingAverage"]
}

test "a tick that's left from another search is plain to see, and can be cleared" {
  tab = open_tab("/")
  tab.click("None 1")
  expect tab.texts(css(single_names)) == ["Plot.barAxes"]
  tab.type(field, "[Int] -> Bool")
  expect tab.is_checked("None 0") and tab.is_visible("The filters hide everything that fits.")
  tab.click("Clear the filters")
  expect tab.texts(css(single_names)) == ["List.isEmpty"]
  expect tab.texts(css(".facets p")) == ["1 of 235 functions fits"]
}

test "an address with a filter that doesn't exist hides nothing" {
  tab = open_tab("/?only=Nonsense")
  expect tab.count(css("article")) == 3
}

test "a tick outlasts a name and a wrong name" {
  tab = open_tab("/?q=Int -> [Float] -> [Float]&only=Stats")
  for text in ["List.unzip", "List.head", "[Float] -> Float"] { put(tab, text) }
  expect tab.is_checked("Stats 6")
  expect tab.texts(css("hgroup h2")) == ["Exact 4", "Two functions 2"]
  expect tab.texts(css(single_names))
    == ["Stats.sum", "Stats.mean", "Stats.median", "Stats.deviation"]
  expect tab.texts(css(".recipe h3"))
    == ["Stats.weightedMean with List.neighbors", "Stats.tTest with Pair.twin"]
}

test "an address can tick both no adjustment and two functions" {
  tab = open_tab("/?q=Int -> Bool&only=None combined")
  expect tab.texts(css("hgroup h2")) == ["Exact 1", "Two functions 3"]
}
