// What the page's tests share. Each other file in this folder tests one part of the page.
import test_tabs { BrowserTab, css }

pub const field = "Type signature"
pub const table_search = "main input[type=search]"
pub const table_names = "tbody tr > :first-child"

// Where a search has recipes too, this leaves them to recipes.tests.
pub const single_names = "article:not(.recipe) h3"

// All the ways in which the page says that something is wrong, or that nothing was found.
pub const complaints = "#reading mark, input[aria-invalid=true], .nothing, .alert, #still-showing"

pub const unfinished = "["

// One of each kind that the field can hold.
pub const each_kind_of_text: List<Text> = [
  "",
  "Int -> Bool",
  unfinished,
  "List.length",
  "Length",
  "length",
  "f :: Length",
  "List.head",
]

// Replaces the field's text all at once. Typing would search for whole signatures on the way, such
// as the `Lis` of `List.unzip`.
pub fn put(tab: BrowserTab, text: Str) {
  tab.press_in(field, "ctrl+a")
  if text.is_empty() { tab.press("backspace") } else { tab.paste(field, text) }
}

// Everything below the search box, but for the notation.
pub fn shown(tab: BrowserTab) -> List<Text> { tab.texts(css("main > div")) }
