// What the page carries over from one text to the next, and what Back and Forward bring. These try
// every kind of text in turn, and judge the page only by what it showed before.
import test_tabs { BrowserTab, css, open_tab }
import ../rules/library
import ./helpers { field, put, table_search }

with test_tabs

const unfinished = "["

// One of each kind that the field can hold.
const texts: List<Text> = [
  "",
  "Int -> Bool",
  unfinished,
  "List.length",
  "Length",
  "length",
  "f :: Length",
  "List.head",
]

// Everything below the search box, but for the notation.
fn shown(tab: BrowserTab) -> List<Text> { tab.texts(css("main > div")) }

test "whatever came before, a wrong name shows what an empty field does, now and after a mistake" {
  set_time_limit(120s)
  afresh = shown(open_tab("/?q="))
  tab = open_tab("/")
  for earlier in texts {
    for text in ["Text -> Int", earlier, "Stats.mea"] { put(tab, text) }
    expect tab.is_visible("No function has that name.") and shown(tab) == afresh
    put(tab, unfinished)
    expect shown(tab) == afresh
  }
}

test "so does a wrong name in any module, when it's typed a key at a time" {
  set_time_limit(120s)
  afresh = shown(open_tab("/?q="))
  tab = open_tab("/")
  for module in library.modules {
    tab.type(field, "{module}.x")
    expect tab.is_visible("No function has that name.") and shown(tab) == afresh
  }
}

// The page's own results, or none if it shows only names or the library.
fn results(tab: BrowserTab) -> List<Text> { tab.texts(css(".matches article, #nearby")) }

test "after any two texts, a mistake shows the results that she saw last since the library" {
  set_time_limit(120s)
  first = each(texts)
  tab = open_tab("/")
  for second in texts {
    var last_seen = List<Text>()
    for text in ["Paper", first, second] {
      put(tab, text)
      if tab.count(css(".matches, table")) > 0 { last_seen = results(tab) }
    }

    put(tab, unfinished)
    expect results(tab) == last_seen
    expect tab.is_visible(css("#still-showing")) == not last_seen.is_empty()
  }
}

// Of the two ways to open them, the one from a card and the one that says why not.
fn open_steps(tab: BrowserTab, is_from_card: Bool) -> List<Text> {
  if is_from_card {
    tab.click("Show the steps for List.take")
  } else {
    tab.type(css("#why-not"), "Stats.mean")
    tab.press("enter")
  }

  expect tab.count(css("dialog")) == 1
  tab.texts(css("dialog"))
}

fn go(tab: BrowserTab, is_back: Bool) {
  if is_back { tab.back() } else { tab.forward() }
}

test "open steps never change, and close whatever other text Back or Forward brings" {
  set_time_limit(120s)
  (is_from_card, is_back) = (each(true, false), each(true, false))
  for other in texts {
    // The search for the steps lies between two others.
    tab = open_tab("/?q={other}")
    tab.click("smooth a series")
    tab.click("Browse the library")
    put(tab, other)
    tab.back()

    opened = open_steps(tab, is_from_card)
    always(() => tab.texts(css("dialog")).all(text => opened.has(text)), () => go(tab, is_back))
    expect tab.value(field) == other and tab.count(css("dialog")) == 0
    go(tab, not is_back)
    expect tab.value(field) == "Int -> [Float] -> [Float]" and tab.count(css("dialog")) == 0
    tab.close()
  }
}

test "they stay open if Back brings only other ticks" {
  tab = open_tab("/?q=Int -> [Float] -> [Float]&only=Stats")
  tab.click("smooth a series")
  opened = open_steps(tab, true)
  tab.back()
  expect tab.is_checked("Stats 5") and tab.texts(css("dialog")) == opened
}

// Each thing that she can do to the table.
type Change = page | search | sort | filter | page_size | columns

fn change(tab: BrowserTab, what: Change) {
  match what {
    :page => tab.click("Page 2")
    :search => tab.type(css(table_search), "item")
    :sort => tab.click(css("th button", text: "Function"))
    :filter => {
      tab.click("Filter by Module")
      tab.click("List")
      tab.press("escape")
    }
    :page_size => tab.type("Rows per page", "10")
    :columns => {
      tab.click("Columns")
      tab.click("Module")
      tab.press("escape")
    }
  }
}

fn library_shown(tab: BrowserTab) -> List<Text> { shown(tab) + [tab.value(css(table_search))] }

test "Back and Forward bring each table as it was left, and a link to the library starts afresh" {
  set_time_limit(120s)
  tab = open_tab("/?q=")
  afresh = library_shown(tab)
  change(tab, each(Change.all))
  left = library_shown(tab)
  expect left != afresh

  tab.click(css("tbody tr:first-child a"))
  tab.click("Browse the library")
  expect library_shown(tab) == afresh
  tab.click("Page 3")
  second = library_shown(tab)
  tab.back()
  tab.back()
  expect library_shown(tab) == left
  tab.forward()
  tab.forward()
  expect library_shown(tab) == second
}

test "that's so whatever text the table was below, and with every change or none" {
  set_time_limit(120s)
  tab = open_tab("/?q={each("", unfinished, "List.head")}")
  if each(false, true) {
    for what in Change.all.reversed() { change(tab, what) }
  }

  left = library_shown(tab)
  for link in [css("tbody tr:first-child a"), "titles, by two functions"] {
    tab.click(link)
    tab.back()
    expect library_shown(tab) == left
  }
}

test "a table that she typed over starts afresh" {
  set_time_limit(120s)
  tab = open_tab("/?q=")
  afresh = library_shown(tab)
  for what in Change.all.reversed() { change(tab, what) }
  put(tab, each("Int -> Bool", "List.length"))
  put(tab, "")
  expect library_shown(tab) == afresh
}

test "Back to a mistake that had results below it still shows results" {
  tab = open_tab("/?q=[item] -> item")
  tab.paste(field, " ->")
  tab.click(css("#nearby code", text: "[item] -> Maybe item"))
  tab.back()
  expect tab.texts(css("#still-showing")) == ["Still showing the results for [item] → Maybe item"]
}
