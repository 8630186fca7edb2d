// What the page shows for a function's name.
import test_tabs { css, open_tab }
import ./helpers { complaints, field, put }

with test_tabs

const named = "#by-name h3"

test "a name shows its function, whose type leads to the others that do the same job" {
  tab = open_tab("/")
  tab.type(field, "Stats.mean")
  expect tab.texts(css("hgroup h2")) == ["By name 1"]
  expect tab.texts(css("article > *"))
    == ["Stats.mean", "[Float] → Float", "The average of a sample."]
  expect tab.texts(css("#reading")) == ["The name of 1 function."]

  tab.click("[Float] → Float")
  expect tab.value(field) == "[Float] -> Float" and tab.count(css("#by-name")) == 0
  expect tab.texts(css(".group-exact h3"))
    == ["Stats.sum", "Stats.mean", "Stats.median", "Stats.deviation"]
  tab.back()
  expect tab.value(field) == "Stats.mean" and tab.texts(css(named)) == ["Stats.mean"]
}

test "a module that's named like a type is no mistake" {
  tab = open_tab("/")
  for typed in ["Map.get", " map.GET "] {
    tab.type(field, typed)
    expect tab.texts(css("article h3")) == ["Map.get"] and tab.count(css(complaints)) == 0
  }

  tab.type(field, "Map.empty")
  expect tab.texts(css(named)) == ["Map.empty"]
  tab.click("Map α β")
  expect tab.value(field) == "Map a b" and tab.texts(css(".group-exact h3")) == ["Map.empty"]
}

test "a name without its module shows each function that has it, and isn't taken for a type" {
  tab = open_tab("/")
  tab.type(field, "Length")
  expect tab.texts(css("hgroup h2")) == ["By name 2"]
  expect tab.texts(css("article h3")) == ["List.length", "Text.length"]
  expect tab.texts(css("#reading")) == ["The name of 2 functions."]
  expect tab.count(css("{complaints}, .matches, table")) == 0

  tab.type(field, "WITHDEFAULT")
  expect tab.texts(css("article h3")) == ["Maybe.withDefault", "Result.withDefault"]
}

test "a name shows whatever is ticked, the address holds it, and its link drops the ticks" {
  tab = open_tab("/")
  tab.type(field, "[[Float]] -> [Float]")
  tab.click("Stats 6")
  tab.type(field, "List.unzip")
  for each_tab in [tab, open_tab(tab.address())] {
    expect each_tab.value(field) == "List.unzip"
    expect each_tab.texts(css("article h3")) == ["List.unzip"]
    expect each_tab.count(css("{complaints}, .matches, table")) == 0

    each_tab.click(css("#by-name a"))
    expect each_tab.value(field) == "[(a, b)] -> ([a], [b])"
    expect each_tab.texts(css(".group-exact h3")) == ["List.unzip"]
  }
}

test "a text that's no function's name is read as a signature" {
  tab = open_tab("/")
  tab.type(field, "Map")
  expect tab.texts(css("#reading strong")) == ["Map takes two types after it, as in (Map a b)."]
  expect tab.attribute(field, "aria-invalid") == "true" and tab.count(css("#by-name")) == 0

  tab.type(field, "Unzi")
  expect tab.texts(css(".alert"))
    == ["The library has no type called Unzi, so only a variable can stand for it."]
  expect tab.is_visible("Nothing in the library fits this type.")
    and tab.count(css("#by-name")) == 0

  tab.type(field, "Stats.mean :: [Float] -> Float")
  expect tab.texts(css("hgroup h2"))[0] == "Exact 4" and tab.count(css("#by-name")) == 0
  expect tab.texts(css("article h3"))[0] == "Stats.sum"

  tab.type(field, "Stats.mean [Float]")
  expect tab.texts(css("#reading strong")) == ["This isn't part of the notation."]
  expect tab.count(css("#by-name")) == 0
}

test "a name that's also a variable shows its functions, and she isn't told that nothing fits" {
  tab = open_tab("/")
  tab.type(field, "length")
  expect tab.texts(css("article h3")) == ["List.length", "Text.length"]
  expect tab.texts(css("#reading")) == ["The name of 2 functions."]
  expect tab.texts(css("#also-variable")) == ["As a type, length is a variable."]
  expect tab.count(css("{complaints}, .facets p")) == 0
  expect tab.texts(css("#nearby code")) == ["length -> _"]

  tab.type(field, "map")
  expect tab.texts(css("hgroup h2")) == ["By name 7"]
  expect tab.texts(css(".alert"))
    == ["map is a variable, since it begins with a small letter. The type is called Map."]
}

test "renaming a variable to a function's name keeps its results, below those functions" {
  set_time_limit(120s)
  tab = open_tab("/?q=a&narrower=true&only=Stats")
  before = tab.texts(css("article h3"))
  counts = tab.texts(css(".facets"))
  expect before.size == 17
  tab.type(field, "length")
  expect tab.texts(css("article h3")) == ["List.length", "Text.length"] + before
  expect tab.texts(css(".facets")) == counts
}

test "a name is another search, so the recipes go back to the first ten" {
  tab = open_tab("/?q=[[Float]] -> [Float]")
  tab.click("Show 1 more recipe")
  put(tab, "List.unzip")
  tab.paste(field, " ::")
  expect tab.count(css(".recipe")) == 10 and tab.is_visible(css("#still-showing"))
}

test "a dotted name that no function has is refused" {
  typed = each("List.head", "Stats.mea", "Data.List.unzip")
  tab = open_tab("/")
  tab.type(field, typed)
  expect tab.texts(css("#reading mark, #reading strong")) == [typed, "No function has that name."]
  expect tab.attribute(field, "aria-invalid") == "true" and tab.count(css("#by-name")) == 0
}

test "the notation says that she can type a name" {
  tab = open_tab("/")
  expect tab.texts(css("#notation p"))[0]
    == "You can type a function's name instead, such as Stats.mean or just mean, to look it up."
}
