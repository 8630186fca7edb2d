// What the page carries over from one text to the next, and what Back and Forward bring. These try
// every kind of text in turn, and judge the page only by what it showed before.
import test_tabs { BrowserTab, css, open_tab }
import ./rules/library

with test_tabs

const field = "Type signature"
const unfinished = "["

// One of each kind that the field can hold.
const texts: List<Text> = [
  "",
  "Int -> Bool",
  unfinished,
  "List.length",
  "Length",
  "length",
  "f :: Length",
  "List.head",
]

// All at once, so that nothing is searched for on the way.
fn put(tab: BrowserTab, text: Str) {
  tab.press_in(field, "ctrl+a")
  if text.is_empty() { tab.press("backspace") } else { tab.paste(field, text) }
}

// Everything below the search box, but for the notation.
fn shown(tab: BrowserTab) -> List<Text> { tab.texts(css("main > div")) }

test "whatever came before, a wrong name shows what an empty field does, now and after a mistake" {
  set_time_limit(120s)
  afresh = shown(open_tab("/?q="))
  tab = open_tab("/")
  for earlier in texts {
    for text in ["Text -> Int", earlier, "Stats.mea"] { put(tab, text) }
    expect tab.is_visible("No function has that name.") and shown(tab) == afresh
    put(tab, unfinished)
    expect shown(tab) == afresh
  }
}

test "so does a wrong name in any module, when it's typed a key at a time" {
  set_time_limit(120s)
  afresh = shown(open_tab("/?q="))
  tab = open_tab("/")
  for module in library.modules {
    tab.type(field, "{module}.x")
    expect tab.is_visible("No function has that name.") and shown(tab) == afresh
  }
}

// Of the two ways to open them, the one from a card and the one that says why not.
fn open_steps(tab: BrowserTab, is_from_card: Bool) -> List<Text> {
  if is_from_card {
    tab.click("Show the steps for List.take")
  } else {
    tab.type(css("#why-not"), "Stats.mean")
    tab.press("enter")
  }

  expect tab.count(css("dialog")) == 1
  tab.texts(css("dialog"))
}

fn go(tab: BrowserTab, is_back: Bool) {
  if is_back { tab.back() } else { tab.forward() }
}

test "open steps never change, and close whatever other text Back or Forward brings" {
  set_time_limit(120s)
  (is_from_card, is_back) = (each(true, false), each(true, false))
  for other in texts {
    // The search for the steps lies between two others.
    tab = open_tab("/?q={other}")
    tab.click("smooth a series")
    tab.click("Browse the library")
    put(tab, other)
    tab.back()

    opened = open_steps(tab, is_from_card)
    always(() => tab.texts(css("dialog")).all(text => opened.has(text)), () => go(tab, is_back))
    expect tab.value(field) == other and tab.count(css("dialog")) == 0
    go(tab, not is_back)
    expect tab.value(field) == "Int -> [Float] -> [Float]" and tab.count(css("dialog")) == 0
    tab.close()
  }
}

test "they stay open if Back brings only other ticks" {
  tab = open_tab("/?q=Int -> [Float] -> [Float]&only=Stats")
  tab.click("smooth a series")
  opened = open_steps(tab, true)
  tab.back()
  expect tab.is_checked("Stats 5") and tab.texts(css("dialog")) == opened
}
