// Keeps her place in the library's table in the address, so that Back, a reload and a shared link
// bring the table as it was.
import router
import web
import extra/data_table { Query }

// `columns` says which of them she has hidden or shown, in the data table's own words.
pub data TablePlace { query: Query = Query {}, columns: Text = "" }

// The whole table, at its first page. An address has only what differs from this.
pub const fresh = TablePlace {}

pub live current = place_in(web.query_pairs(router.url))

fn place_in(parameters: [(Text, Text)]) -> TablePlace {
  var place = copy fresh

  // If a name is repeated, its first value counts.
  for (name, value) in reverse parameters {
    match name {
      "search" => place.query.search = value
      "filter" => place.query.filter = value
      "sort" => place.query.sort = value
      "page" => place.query.page = value.to_int() else fresh.query.page
      "page_size" => place.query.page_size = value.to_int() else fresh.query.page_size
      "columns" => place.columns = value
      else => {}
    }
  }

  place
}

fn TablePlace.parameters(self) -> Map<Text, Text> {
  var values = Map<Text, Text>()
  values["search"] = @query.search
  values["filter"] = @query.filter
  values["sort"] = @query.sort
  values["page"] = "{@query.page}"
  values["page_size"] = "{@query.page_size}"
  values["columns"] = @columns
  values
}

// This adds no step to the history, and leaves the rest of the address as it is.
pub fn move_to(place: TablePlace) {
  if place == @current { return }

  // A browser lets a backslash stay in an address, but an Href doesn't.
  var address = Href.on_this_site(router.url.replace("\\", "%5C")) else panic("it's the page's own")
  usual = fresh.parameters()
  for name, value in place.parameters() {
    address = web.with_query_param(address, name, if value == usual[name] { none } else { value })
  }

  router.replace(address)
}
