// The library's table. What Back does to it is in history.tests.
import test_tabs { css, open_tab }
import ../rules/library
import ./helpers { field, put, table_names, table_search, unfinished }

with test_tabs

test "she browses the library, and searches for a function's type" {
  tab = open_tab("/")
  tab.click("Browse the library")
  tab.reload()
  expect tab.is_visible("235 made-up functions in 16 modules. Choose a type to search for it.")
  tab.type(css(table_search), "pagerank")
  expect tab.texts(css("tbody a")) == ["Graph α → Map α Float"]
  tab.click(css("tbody a"))
  expect tab.value(field) == "Graph a -> Map a Float"
  expect tab.texts(css(".group-exact h3")) == ["Graph.centrality"]
}

test "the library's search finds a type as it's drawn, and as it's typed" {
  tab = open_tab("/?q=")
  tab.type(css(table_search), each("Graph α → Map α", "Graph a -> Map a"))
  expect tab.texts(css("tbody a")) == ["Graph α → Map α Float"]
}

test "the text of any cell in the library finds its own row" {
  set_time_limit(120s)
  tab = open_tab("/?q=")
  search = css(table_search)

  // Only the first function of each module, to keep this quick.
  for module in library.modules {
    entry = library.entries.first_where(each => each.module == module) else panic("it's empty")
    tab.type(search, entry.full_name())
    for cell in tab.texts(css("tbody tr:first-child > *")) {
      tab.type(search, "{entry.full_name()} ")
      tab.paste(search, cell)
      expect tab.is_visible(entry.summary)
    }
  }
}

test "an address that's past the table's end opens its last page" {
  tab = open_tab("/?q=&page=99")
  expect tab.is_visible("226–235 of 235") and tab.texts(css(table_names))[0] == "Paper.readBibtex"
}

test "an address gives the table's sorting and rows per page" {
  tab = open_tab("/?q=&sort=-name&page_size=10&page=2")
  names = tab.texts(css(table_names))
  expect tab.is_visible("11–20 of 235") and names.size == 10
  expect names[0] == "Text.trim" and names[9] == "Text.padLeft"
}

test "an address with a whole signature drops what it says about the table" {
  tab = open_tab("/?q=Int->Bool&page=3&browsing=true")
  expect tab.texts(css(".group-exact h3")) == ["Number.isPrime"] and tab.count(css("table")) == 0
  tab.paste(field, " ->")
  expect tab.texts(css("#still-showing")) == ["Still showing the results for Int → Bool"]
  tab.click("Clear the signature")
  expect tab.is_visible("1–25 of 235")
}

test "the table keeps its page below a mistake or a wrong name, and loses it to a right name" {
  tab = open_tab("/?q=&page=3")
  for text in [unfinished, "List.head"] {
    put(tab, text)
    expect tab.is_visible("51–75 of 235")
  }

  put(tab, "Stats.mean")
  tab.click("Clear the signature")
  expect tab.is_visible("1–25 of 235")
}

test "a page or a page size that's no number is ignored" {
  tab = open_tab("/?q=&{each("page", "page_size")}={each("", "abc", "3.0", "9".repeat(30))}")
  expect tab.is_visible("1–25 of 235")
}

test "if an address gives the page twice, the first counts" {
  expect open_tab("/?q=&page=3&page=5").is_visible("51–75 of 235")
}

test "the table adds only what she changed to the address, and leaves the rest of it" {
  tab = open_tab("/?q=&from=notes#notation")
  tab.click("Page 2")
  expect tab.address() == "/?q=&from=notes&page=2#notation"
  tab.click("Page 1")
  expect tab.address() == "/?q=&from=notes#notation"
}

test "the table can be searched for any text, even below one that a link can't hold" {
  tab = open_tab("/?q=\\")
  tab.paste(css(table_search), "a&b=c #%\\+")
  tab.reload()
  expect tab.value(field) == "\\" and tab.value(css(table_search)) == "a&b=c #%\\+"
}
