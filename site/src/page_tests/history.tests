// What Back and Forward bring: the search, the steps, and the library's table.
import test_tabs { BrowserTab, css, open_tab }
import ./helpers { each_kind_of_text, field, put, shown, table_names, table_search, unfinished }

with test_tabs

test "an example is a search that Back undoes and a reload keeps" {
  tab = open_tab("/")
  tab.type(field, "Int -> Bool")
  tab.click("a list of pairs to a pair of lists")
  tab.reload()
  expect tab.texts(css(".group-exact h3")) == ["List.unzip"]
  tab.back()
  expect tab.value(field) == "Int -> Bool"
}

test "Back to a mistake that had results below it shows the most recent whole search" {
  tab = open_tab("/?q=[item] -> item")
  tab.paste(field, " ->")
  tab.click(css("#nearby code", text: "[item] -> Maybe item"))
  tab.back()
  expect tab.texts(css("#still-showing")) == ["Still showing the results for [item] → Maybe item"]
}

test "Back closes the steps, and Forward doesn't open them again" {
  tab = open_tab("/")
  tab.click("smooth a series")
  if each(true, false) {
    tab.click("Show the steps for List.take")
    expect tab.is_visible("List.take fits, and is more general")
  } else {
    tab.type(css("#why-not"), "Stats.mean")
    tab.press("enter")
    expect tab.is_visible("Stats.mean doesn't fit")
  }

  tab.back()
  expect tab.count(css("dialog")) == 0
  expect tab.value(field) == "[(Text, Float)] -> ([Text], [Float])"
  expect tab.texts(css("article h3")) == ["Plot.barAxes", "List.unzip", "Stats.scoresAndLabels"]
  tab.forward()
  expect tab.count(css("dialog")) == 0
  expect tab.value(field) == "Int -> [Float] -> [Float]"
}

// Of the two ways to open them, the one from a card and the one that says why not.
fn open_steps(tab: BrowserTab, is_from_card: Bool) -> List<Text> {
  if is_from_card {
    tab.click("Show the steps for List.take")
  } else {
    tab.type(css("#why-not"), "Stats.mean")
    tab.press("enter")
  }

  expect tab.count(css("dialog")) == 1
  tab.texts(css("dialog"))
}

fn go(tab: BrowserTab, is_back: Bool) {
  if is_back { tab.back() } else { tab.forward() }
}

test "open steps never change, and close whatever other text Back or Forward brings" {
  set_time_limit(120s)
  (is_from_card, is_back) = (each(true, false), each(true, false))
  for other in each_kind_of_text {
    // The search for the steps lies between two others.
    tab = open_tab("/?q={other}")
    tab.click("smooth a series")
    tab.click("Browse the library")
    put(tab, other)
    tab.back()

    opened = open_steps(tab, is_from_card)
    always(() => tab.texts(css("dialog")).all(text => opened.has(text)), () => go(tab, is_back))
    expect tab.value(field) == other and tab.count(css("dialog")) == 0
    go(tab, not is_back)
    expect tab.value(field) == "Int -> [Float] -> [Float]" and tab.count(css("dialog")) == 0
    tab.close()
  }
}

test "the steps stay open if Back brings only other ticks" {
  tab = open_tab("/?q=Int -> [Float] -> [Float]&only=Stats")
  tab.click("smooth a series")
  opened = open_steps(tab, true)
  tab.back()
  expect tab.is_checked("Stats 5") and tab.texts(css("dialog")) == opened
}

test "Back brings the library as she left it, and browsing starts it afresh" {
  (search, names) = (css(table_search), css(table_names))
  tab = open_tab("/")
  tab.click("Browse the library")
  tab.click("Page 5")
  tab.click(css("tbody tr:first-child a"))
  expect tab.texts(css(".group-exact h3")) == ["Map.update"]
  tab.back()
  expect tab.is_visible("101–125 of 235") and tab.texts(names)[0] == "Map.update"

  tab.type(search, "average")
  tab.click(css("tbody tr:first-child a"))
  expect tab.value(field) == "[Float] -> Float"
  tab.back()
  expect tab.value(search) == "average"
  expect tab.texts(names)
    == ["Stats.mean", "Stats.weightedMean", "Stats.movingAverage", "Stats.meanByGroup"]

  tab.click(css("tbody tr:first-child a"))
  tab.click("Browse the library")
  expect tab.value(search) == "" and tab.is_visible("1–25 of 235")
}

test "an address opens the table at its page, which a reload keeps and Back returns to" {
  tab = open_tab("/?q=&page=5")
  expect tab.is_visible("101–125 of 235") and tab.texts(css(table_names))[0] == "Map.update"
  tab.reload()
  expect tab.is_visible("101–125 of 235") and tab.texts(css(table_names))[0] == "Map.update"
  tab.click("Browse the library")
  expect tab.is_visible("1–25 of 235") and tab.texts(css(table_names))[0] == "List.map"
  tab.back()
  expect tab.is_visible("101–125 of 235") and tab.texts(css(table_names))[0] == "Map.update"
}

// Each thing that she can do to the table.
type Change = page | search | sort | filter | page_size | columns

fn change(tab: BrowserTab, what: Change) {
  match what {
    :page => tab.click("Page 2")
    :search => tab.type(css(table_search), "item")
    :sort => tab.click(css("th button", text: "Function"))
    :filter => {
      tab.click("Filter by Module")
      tab.click("List")
      tab.press("escape")
    }
    :page_size => tab.type("Rows per page", "10")
    :columns => {
      tab.click("Columns")
      tab.click("Module")
      tab.press("escape")
    }
  }
}

fn library_shown(tab: BrowserTab) -> List<Text> { shown(tab) + [tab.value(css(table_search))] }

test "Back and Forward bring each table as it was left, and a link to the library starts afresh" {
  set_time_limit(120s)
  tab = open_tab("/?q=")
  afresh = library_shown(tab)
  change(tab, each(Change.all))
  left = library_shown(tab)
  expect left != afresh

  tab.click(css("tbody tr:first-child a"))
  tab.click("Browse the library")
  expect library_shown(tab) == afresh
  tab.click("Page 3")
  second = library_shown(tab)
  tab.back()
  tab.back()
  expect library_shown(tab) == left
  tab.forward()
  tab.forward()
  expect library_shown(tab) == second
}

test "Back brings the table as it was left, below any text, and with every change or none" {
  set_time_limit(120s)
  tab = open_tab("/?q={each("", unfinished, "List.head")}")
  if each(false, true) {
    for what in Change.all.reversed() { change(tab, what) }
  }

  left = library_shown(tab)
  for link in [css("tbody tr:first-child a"), "titles, by two functions"] {
    tab.click(link)
    tab.back()
    expect library_shown(tab) == left
  }
}

test "a table that she typed over starts afresh" {
  set_time_limit(120s)
  tab = open_tab("/?q=")
  afresh = library_shown(tab)
  for what in Change.all.reversed() { change(tab, what) }
  put(tab, each("Int -> Bool", "List.length"))
  put(tab, "")
  expect library_shown(tab) == afresh
}
