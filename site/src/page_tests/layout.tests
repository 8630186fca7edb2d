// That the page fits a phone, and that nothing is cut off or jumps. These run in Chromium.
import test_tabs { becomes_true, css, open_tab, role }
import ../rules/library
import ../rules/spelling
import ./helpers { field }

with test_tabs

test "the page fits a phone" {
  tab = open_tab("/")
  tab.resize(360, 800)
  for link in ["a fold, in the wrong order", "anything from a graph", "Browse the library"] {
    tab.click(link)
    expect not tab.overflows_horizontally(css("html"))
  }
}

test "on a phone, a link brings the notation into view" {
  tab = open_tab("/")
  tab.resize(360, 800)
  expect tab.bounding_box(css("#notation")).y > 800.0
  tab.click(role(:button, "The notation"))
  expect becomes_true(5s, () => tab.bounding_box(css("#notation")).y < 400.0)
}

test "on a phone, the type whose results are still showing can be read to its end" {
  tab = open_tab("/")
  tab.resize(360, 800)
  tab.type(field, "Int -> [Float] -> Int -> [Float] -> [Float]")
  tab.type(field, "Int -> [Float] -> Int -> [Float] -> [Float] ->")
  line = tab.bounding_box(css("#still-showing"))
  written = tab.bounding_box(css("#still-showing code"))
  expect written.y + written.height <= line.y + line.height
}

test "names fit a phone, and their functions come right below the search box" {
  set_time_limit(120s)
  widest =
    library.entries.max_by(entry => spelling.search_for(entry.type).size) else panic("it's empty")
  tab = open_tab("/?q={each("map", widest.full_name())}")
  tab.resize(360, 800)
  expect not tab.overflows_horizontally(css("html, #reading, article, article > *"))
  box = tab.bounding_box(css("header:has(search)"))
  expect 0.0 < tab.bounding_box(css("#by-name")).y - (box.y + box.height) < 40.0

  tab.paste(field, ".{"long".repeat(40)}")
  expect tab.is_visible("No function has that name.")
  expect not tab.overflows_horizontally(css("html, #reading"))
}

test "a recipe's card fits a phone, however long her names are" {
  set_time_limit(120s)
  long = "Long".repeat(40)
  typed =
    each("[{long}] -> Int -> [Text]", "Map k _ -> Map k _ -> Map k _", "[(Text, Float)] -> Maybe _")
  tab = open_tab("/?q={typed}")
  tab.resize(360, 800)
  expect tab.count(css(".recipe")) > 0
  expect not tab.overflows_horizontally(css("html, .recipe, .recipe > *, .recipe p"))
}

test "however long a signature or its names are, none of it is cut off or spills out" {
  set_time_limit(120s)
  width = each(360, 1280)
  typed = each(
    "Int -> Bool",
    "{"Map Text [Float] -> ".repeat(9)}Chart",
    "[{"Long".repeat(40)}] -> Int -> [_]",
    "[{"long".repeat(40)}] -> Int -> [_]",
  )
  tab = open_tab("/?q={typed}")
  tab.resize(width, 800)
  expect not tab.overflows_horizontally(css("html, #reading, .results, .results > *"))

  tab.paste(field, " ->")
  expect not tab.overflows_horizontally(css("html, #reading, #still-showing"))
  line = tab.bounding_box(css("#still-showing"))
  written = tab.bounding_box(css("#still-showing code"))
  expect written.y + written.height <= line.y + line.height
  expect not line.overlaps(tab.bounding_box(css(".matches")))
}

test "the opening signature shows whole in its field at any width, focused or not" {
  set_time_limit(120s)
  tab = open_tab("/")
  if each(false, true) { tab.focus(field) }
  for width in 350..=1290 by 20 {
    tab.resize(width, 800)
    expect not tab.overflows_horizontally(field)
  }
}

test "the results don't move when a short signature is left unfinished" {
  tab = open_tab("/?q=Int->Bool")
  tab.resize(1280, 800)
  before = tab.bounding_box(css(".matches")).y - tab.bounding_box(css("main")).y
  tab.type(field, "Int->Bool->")
  after = tab.bounding_box(css(".matches")).y - tab.bounding_box(css("main")).y
  expect tab.is_visible(css("#still-showing")) and (after - before).abs() < 0.5
}
