// What the page carries over from one text to the next, and what Back and Forward bring. These try
// every kind of text in turn, and judge the page only by what it showed before.
import test_tabs { BrowserTab, css, open_tab }
import ./rules/library

with test_tabs

const field = "Type signature"
const unfinished = "["

// One of each kind that the field can hold.
const texts: List<Text> = [
  "",
  "Int -> Bool",
  unfinished,
  "List.length",
  "Length",
  "length",
  "f :: Length",
  "List.head",
]

// All at once, so that nothing is searched for on the way.
fn put(tab: BrowserTab, text: Str) {
  tab.press_in(field, "ctrl+a")
  if text.is_empty() { tab.press("backspace") } else { tab.paste(field, text) }
}

// Everything below the search box, but for the notation.
fn shown(tab: BrowserTab) -> List<Text> { tab.texts(css("main > div")) }

test "whatever came before, a wrong name shows what an empty field does, now and after a mistake" {
  set_time_limit(120s)
  afresh = shown(open_tab("/?q="))
  tab = open_tab("/")
  for earlier in texts {
    for text in ["Text -> Int", earlier, "Stats.mea"] { put(tab, text) }
    expect tab.is_visible("No function has that name.") and shown(tab) == afresh
    put(tab, unfinished)
    expect shown(tab) == afresh
  }
}

test "so does a wrong name in any module, when it's typed a key at a time" {
  set_time_limit(120s)
  afresh = shown(open_tab("/?q="))
  tab = open_tab("/")
  for module in library.modules {
    tab.type(field, "{module}.x")
    expect tab.is_visible("No function has that name.") and shown(tab) == afresh
  }
}
