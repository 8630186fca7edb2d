import test_tabs { css, open_tab }

with test_tabs

test "the first screen has a result in each group" {
  tab = open_tab("/")
  expect tab.texts(css("hgroup h2")) == ["Exact 1", "More general 1", "Rearranged 1"]
  expect tab.texts(css("article h3")) == ["Plot.barAxes", "List.unzip", "Stats.scoresAndLabels"]
  expect tab.texts(css(".group-general .offered")) == ["[(α, β)] → ([α], [β])"]
  expect tab.texts(css(".group-general .replacements li")) == ["α = Text", "β = Float"]
  expect tab.texts(css(".group-rearranged .adjustment"))
    == ["Variables filled in", "Result swapped"]
}

test "renaming changes only the names in the replacements" {
  tab = open_tab("/")
  tab.type("Type signature", "[a] -> [b] -> [(a, b)]")
  before = tab.texts(css("article h3"))
  expect before[..2] == ["List.zip", "List.cross"]
  tab.type("Type signature", "[gene] -> [a] -> [(gene, a)]")
  expect tab.texts(css("article h3")) == before
  expect tab.texts(css(".replacements li"))[..2] == ["α = gene", "β = a"]
}

test "the signature is read back in words, or its mistake is marked" {
  tab = open_tab("/")
  tab.type("Type signature", "[Paper] -> Int")
  expect tab.texts(css("#reading")) == ["Takes a list of papers. Returns a whole number."]
  tab.type("Type signature", "[Paper] => Int")
  expect tab.texts(css("#reading mark")) == ["=>"]
  expect tab.is_visible("An arrow is written ->.")
}

test "an example is a search that Back undoes and a reload keeps" {
  tab = open_tab("/")
  tab.type("Type signature", "Int -> Bool")
  tab.click("a list of pairs to a pair of lists")
  tab.reload()
  expect tab.texts(css(".group-exact h3")) == ["List.unzip"]
  tab.back()
  expect tab.value("Type signature") == "Int -> Bool"
}

test "every example finds something" {
  tab = open_tab("/")
  for label in tab.texts(css("search nav a")) {
    tab.click(label)
    expect tab.count(css("article")) > 0 and tab.count(css("#reading mark")) == 0
  }
}

test "clearing the field leaves it empty and focused" {
  tab = open_tab("/")
  tab.click("Clear the signature")
  expect tab.value("Type signature") == "" and tab.is_focused("Type signature")
  expect tab.count(css("article")) == 0
}
