import ./rules/library
import ./rules/search { search }
import ./rules/signature
import ./views/notation { Notation }
import ./views/results { Results }
import ./views/search_box { SearchBox }

// This has one result in each group, so the first screen shows what the page does.
const opening_query = "[(Text, Float)] -> ([Text], [Float])"

view Page(edit q: Text = opening_query) at "/" {
  live reading = signature.reading_of(@q)

  <div>
    <header>
      <hgroup>
        <h1>"Functions Found by Type"</h1>
        <p>"You know what goes in and what comes out. Find out what it's called."</p>
      </hgroup>
      <SearchBox text={edit @q} reading={@reading}/>
    </header>
    <main>
      <div class="stack">
        if @reading is :understood(query) {
          <Results query={query} shown={search(query.type, library.entries)}/>
        }
      </div>
      <Notation/>
    </main>
  </div>
}
