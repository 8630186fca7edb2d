// Keeps her place in the library's table in the address, so that Back, a reload and a shared link
// bring the table as it was.
import router
import web
import extra/data_table { Query }

// `columns` says which of them she has hidden or shown, in the data table's own words.
pub data TablePlace { query: Query = Query {}, columns: Text = "" }

// The whole table, at its first page. An address has only what differs from this.
pub const fresh = TablePlace {}

pub live current = TablePlace {
  query: Query {
    search: router.query("search") else fresh.query.search,
    filter: router.query("filter") else fresh.query.filter,
    sort: router.query("sort") else fresh.query.sort,
    page: router.query("page")?.to_int() else fresh.query.page,
    page_size: router.query("page_size")?.to_int() else fresh.query.page_size,
  },
  columns: router.query("columns") else fresh.columns,
}

fn TablePlace.parameters(self) -> Map<Text, Text> {
  var values = Map<Text, Text>()
  values["search"] = @query.search
  values["filter"] = @query.filter
  values["sort"] = @query.sort
  values["page"] = "{@query.page}"
  values["page_size"] = "{@query.page_size}"
  values["columns"] = @columns
  values
}

// This adds no step to the history, and leaves the rest of the address as it is.
pub fn move_to(place: TablePlace) {
  if place == @current { return }

  // A browser lets a backslash stay in an address, but an Href doesn't.
  var address = Href.on_this_site(router.url.replace("\\", "%5C")) else panic("it's the page's own")
  usual = fresh.parameters()
  for name, value in place.parameters() {
    address = web.with_query_param(address, name, if value == usual[name] { none } else { value })
  }

  router.replace(address)
}
