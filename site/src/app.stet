import widgets/toasts
import ./rules/signature
import ./views/catalog { Catalog }
import ./views/matches { Matches }
import ./views/notation { Notation }
import ./views/search_box { SearchBox }

// This has one result in each group, so the first screen shows what the page does.
const opening_query = "[(Text, Float)] -> ([Text], [Float])"

// The address holds the signature, the ticked facets and whether narrower functions show.
view Page(edit q: Text = opening_query, edit only: Text = "", edit narrower: Bool = false) at "/" {
  live reading = signature.reading_of(@q)

  <div>
    <header>
      <hgroup>
        <h1>"Functions Found by Type"</h1>
        <p>"You know what goes in and what comes out. Find out what it's called."</p>
      </hgroup>
      <SearchBox text={edit @q} reading={@reading}/>
    </header>
    <main>
      <div class="stack">
        if @reading is :understood(query) {
          <Matches query={query} ticks={edit @only} shows_narrower={edit @narrower}/>
        } else {
          <Catalog/>
        }
      </div>
      <Notation/>
    </main>
    <toasts.ToastList/>
  </div>
}
