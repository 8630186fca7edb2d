// What the page's tests share. Each other file in this folder tests one part of the page.
import test_tabs { BrowserTab }

pub const field = "Type signature"
pub const table_search = "main input[type=search]"

// Where a search has recipes too, this leaves them to recipes.tests.
pub const single_names = "article:not(.recipe) h3"

// Replaces the field's text all at once. Typing would search for whole signatures on the way, such
// as the `Lis` of `List.unzip`.
pub fn put(tab: BrowserTab, text: Str) {
  tab.press_in(field, "ctrl+a")
  if text.is_empty() { tab.press("backspace") } else { tab.paste(field, text) }
}
