// What stays below a mistake, and what's forgotten. The last tests try every kind of text in turn,
// and judge the page only by what it showed before.
import test_tabs { BrowserTab, css, open_tab }
import ../rules/library
import ./helpers { complaints, each_kind_of_text, field, put, shown, single_names, unfinished }

with test_tabs

test "an unfinished signature keeps the last results, and says which they are" {
  tab = open_tab("/")
  tab.type(field, "Int -> Bool")
  expect tab.count(css("#still-showing")) == 0
  tab.type(field, "Int -> Bool -")
  tab.type(field, "Int -> Bool ->")
  expect tab.texts(css("#still-showing")) == ["Still showing the results for Int → Bool"]
  expect tab.texts(css(single_names)) == ["Number.isPrime"]

  tab.click("Clear the signature")
  tab.type(field, "[")
  expect tab.count(css("article, #still-showing")) == 0 and tab.is_visible("The library")
}

test "a link to an unfinished signature opens with its mistake marked" {
  tab = open_tab("/?q=Maybe")
  expect tab.texts(css("#reading mark")) == ["Maybe"] and tab.is_visible("The library")
}

test "a mistake after a name shows the results for the last whole signature" {
  tab = open_tab("/?q=Int -> Bool")
  put(tab, "List.unzip")
  expect tab.texts(css("article h3")) == ["List.unzip"] and tab.count(css(complaints)) == 0
  tab.paste(field, " ::")
  expect tab.texts(css("#still-showing")) == ["Still showing the results for Int → Bool"]
}

test "a name without its module keeps the last whole signature, unless it's also a variable" {
  tab = open_tab("/?q=[Float] -> Float")
  put(tab, "Length")
  tab.press(".")
  expect tab.texts(css("#still-showing")) == ["Still showing the results for [Float] → Float"]
  expect tab.texts(css(".group-exact h3"))
    == ["Stats.sum", "Stats.mean", "Stats.median", "Stats.deviation"]
  expect tab.count(css(".alert, .nothing")) == 0

  put(tab, "length")
  tab.press(".")
  expect tab.texts(css("#still-showing")) == ["Still showing the results for length"]
}

test "her own type can be spelled like a function, and is searched for once there's more to it" {
  tab = open_tab("/?q=Int -> Bool")
  put(tab, "Sample")
  tab.paste(field, " ->")
  expect tab.texts(css("#still-showing")) == ["Still showing the results for Int → Bool"]
  expect tab.count(css("#by-name")) == 0

  tab.paste(field, " Int")
  expect tab.count(css("#still-showing, #by-name")) == 0
  expect tab.texts(css(".alert"))
    == ["The library has no type called Sample, so only a variable can stand for it."]
}

test "a wrong name shows the library, and the earlier search is forgotten" {
  typed = each("List.head", "Stats.mea", "Text.len")
  tab = open_tab("/?q=[Float] -> Float")
  if each(false, true) { put(tab, typed) } else { tab.type(field, typed) }

  expect tab.is_visible("No function has that name.") and tab.is_visible("1–25 of 235")
  expect tab.count(css("#still-showing, .alert, .nothing, .matches")) == 0
  tab.paste(field, " ::")
  expect tab.is_visible("1–25 of 235") and tab.count(css("#still-showing, .matches")) == 0
}

test "whatever came before, a wrong name shows what an empty field does, now and after a mistake" {
  set_time_limit(120s)
  afresh = shown(open_tab("/?q="))
  tab = open_tab("/")
  for earlier in each_kind_of_text {
    for text in ["Text -> Int", earlier, "Stats.mea"] { put(tab, text) }
    expect tab.is_visible("No function has that name.") and shown(tab) == afresh
    put(tab, unfinished)
    expect shown(tab) == afresh
  }
}

test "a wrong name in any module, typed a key at a time, shows what an empty field does" {
  set_time_limit(120s)
  afresh = shown(open_tab("/?q="))
  tab = open_tab("/")
  for module in library.modules {
    tab.type(field, "{module}.x")
    expect tab.is_visible("No function has that name.") and shown(tab) == afresh
  }
}

// The page's own results, or none if it shows only names or the library.
fn results(tab: BrowserTab) -> List<Text> { tab.texts(css(".matches article, #nearby")) }

test "after any two texts, a mistake shows the results that she saw last since the library" {
  set_time_limit(120s)
  first = each(each_kind_of_text)
  tab = open_tab("/")
  for second in each_kind_of_text {
    var last_seen = List<Text>()
    for text in ["Paper", first, second] {
      put(tab, text)
      if tab.count(css(".matches, table")) > 0 { last_seen = results(tab) }
    }

    put(tab, unfinished)
    expect results(tab) == last_seen
    expect tab.is_visible(css("#still-showing")) == not last_seen.is_empty()
  }
}
