// The field, what's said below it, and the examples.
import test_tabs { css, open_tab }
import ./helpers { field }

with test_tabs

test "the signature is read back in words, or its mistake is marked" {
  tab = open_tab("/")
  tab.type(field, "[Paper] -> Int")
  expect tab.texts(css("#reading")) == ["Takes a list of papers. Returns a whole number."]
  tab.type(field, "[Paper] => Int")
  expect tab.texts(css("#reading mark")) == ["=>"]
  expect tab.is_visible(fat_arrow_advice)
}

const fat_arrow_advice =
  "An arrow is written ->. There are no type classes, so leave out a part like “Ord a =>”."

test "a type class is refused, and she's told to leave it out" {
  tab = open_tab("/")
  tab.type(field, each("Ord a => [a] -> [a]", "Int => Int"))
  expect tab.texts(css("#reading mark")) == ["=>"] and tab.is_visible(fat_arrow_advice)
}

test "a signature can be pasted with its full name" {
  tab = open_tab("/?narrower=true")
  tab.type(field, "[(a, b)] -> ([a], [b])")
  expected = tab.texts(css("article"))
  tab.click("Clear the signature")
  tab.type(field, "{each("List.unzip ::", "Data.List.unzip :")} [(a, b)] -> ([a], [b])")
  expect tab.texts(css("article")) == expected
  expect tab.texts(css(".group-exact h3")) == ["List.unzip"]
}

test "every example finds something" {
  tab = open_tab("/")
  for label in tab.texts(css(".example")) {
    tab.click(label)
    expect tab.count(css("article")) > 0 and tab.count(css("#reading mark")) == 0
  }
}

test "clearing the field leaves it empty and focused" {
  tab = open_tab("/")
  tab.click("Clear the signature")
  expect tab.value(field) == "" and tab.is_focused(field)
  expect tab.count(css("article")) == 0
}

test "the slash key goes to the signature" {
  tab = open_tab("/")
  tab.click("smooth a series")
  expect not tab.is_focused(field)
  tab.press("/")
  expect tab.is_focused(field)
  expect tab.value(field) == "Int -> [Float] -> [Float]"
}
