// The library's table. What Back does to it is in history.tests.
import test_tabs { css, open_tab }
import ../rules/library
import ./helpers { field, table_search }

with test_tabs

test "she browses the library, and searches for a function's type" {
  tab = open_tab("/")
  tab.click("Browse the library")
  tab.reload()
  expect tab.is_visible("235 made-up functions in 16 modules. Choose a type to search for it.")
  tab.type(css(table_search), "pagerank")
  expect tab.texts(css("tbody a")) == ["Graph α → Map α Float"]
  tab.click(css("tbody a"))
  expect tab.value(field) == "Graph a -> Map a Float"
  expect tab.texts(css(".group-exact h3")) == ["Graph.centrality"]
}

test "the library's search finds a type as it's drawn, and as it's typed" {
  tab = open_tab("/?q=")
  tab.type(css(table_search), each("Graph α → Map α", "Graph a -> Map a"))
  expect tab.texts(css("tbody a")) == ["Graph α → Map α Float"]
}

test "the text of any cell in the library finds its own row" {
  set_time_limit(120s)
  tab = open_tab("/?q=")
  search = css(table_search)

  // Only the first function of each module, to keep this quick.
  for module in library.modules {
    entry = library.entries.first_where(each => each.module == module) else panic("it's empty")
    tab.type(search, entry.full_name())
    for cell in tab.texts(css("tbody tr:first-child > *")) {
      tab.type(search, "{entry.full_name()} ")
      tab.paste(search, cell)
      expect tab.is_visible(entry.summary)
    }
  }
}
