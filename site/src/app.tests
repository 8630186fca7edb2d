import test_tabs { css, open_tab }
import ./page_tests/helpers { field, single_names, table_search }

with test_tabs

test "the first screen has a result in each group" {
  tab = open_tab("/")
  expect tab.texts(css("hgroup h2")) == ["Exact 1", "More general 1", "Rearranged 1"]
  expect tab.texts(css("article h3")) == ["Plot.barAxes", "List.unzip", "Stats.scoresAndLabels"]
  expect tab.texts(css(".group-general .offered")) == ["[(α, β)] → ([α], [β])"]
  expect tab.texts(css(".group-general .replacements li")) == ["α = Text", "β = Float"]
  expect tab.texts(css(".group-rearranged .adjustment"))
    == ["Variables filled in", "Result swapped"]
}

test "an example is a search that Back undoes and a reload keeps" {
  tab = open_tab("/")
  tab.type(field, "Int -> Bool")
  tab.click("a list of pairs to a pair of lists")
  tab.reload()
  expect tab.texts(css(".group-exact h3")) == ["List.unzip"]
  tab.back()
  expect tab.value(field) == "Int -> Bool"
}

test "Back closes the steps, and Forward doesn't open them again" {
  tab = open_tab("/")
  tab.click("smooth a series")
  if each(true, false) {
    tab.click("Show the steps for List.take")
    expect tab.is_visible("List.take fits, and is more general")
  } else {
    tab.type(css("#why-not"), "Stats.mean")
    tab.press("enter")
    expect tab.is_visible("Stats.mean doesn't fit")
  }

  tab.back()
  expect tab.count(css("dialog")) == 0
  expect tab.value(field) == "[(Text, Float)] -> ([Text], [Float])"
  expect tab.texts(css("article h3")) == ["Plot.barAxes", "List.unzip", "Stats.scoresAndLabels"]
  tab.forward()
  expect tab.count(css("dialog")) == 0
  expect tab.value(field) == "Int -> [Float] -> [Float]"
}

test "Back brings the library as she left it, and browsing starts it afresh" {
  (search, names) = (css(table_search), css("tbody tr > :first-child"))
  tab = open_tab("/")
  tab.click("Browse the library")
  tab.click("Page 5")
  tab.click(css("tbody tr:first-child a"))
  expect tab.texts(css(".group-exact h3")) == ["Map.update"]
  tab.back()
  expect tab.is_visible("101–125 of 235") and tab.texts(names)[0] == "Map.update"

  tab.type(search, "average")
  tab.click(css("tbody tr:first-child a"))
  expect tab.value(field) == "[Float] -> Float"
  tab.back()
  expect tab.value(search) == "average"
  expect tab.texts(names)
    == ["Stats.mean", "Stats.weightedMean", "Stats.movingAverage", "Stats.meanByGroup"]

  tab.click(css("tbody tr:first-child a"))
  tab.click("Browse the library")
  expect tab.value(search) == "" and tab.is_visible("1–25 of 235")
}

test "an unfinished signature keeps the last results, and says which they are" {
  tab = open_tab("/")
  tab.type(field, "Int -> Bool")
  expect tab.count(css("#still-showing")) == 0
  tab.type(field, "Int -> Bool -")
  tab.type(field, "Int -> Bool ->")
  expect tab.texts(css("#still-showing")) == ["Still showing the results for Int → Bool"]
  expect tab.texts(css(single_names)) == ["Number.isPrime"]

  tab.click("Clear the signature")
  tab.type(field, "[")
  expect tab.count(css("article, #still-showing")) == 0 and tab.is_visible("The library")
}

test "a link to an unfinished signature opens with its mistake marked" {
  tab = open_tab("/?q=Maybe")
  expect tab.texts(css("#reading mark")) == ["Maybe"] and tab.is_visible("The library")
}

test "random use breaks nothing" {
  set_time_limit(120s)
  tab = open_tab("/")
  tab.run_random_steps(40)
}
