import widgets/shortcuts
import widgets/toasts
import ./rules/advice
import ./rules/signature { Signature }
import ./rules/spelling
import ./views/catalog { Catalog }
import ./views/matches { Cautions, Matches }
import ./views/notation { Notation }
import ./views/search_box { SearchBox }
import ./views/type_text { TypeText }

// This has one result in each group, so the first screen shows what the page does.
const opening_query = "[(Text, Float)] -> ([Text], [Float])"

// The address holds the signature, the ticked facets and whether narrower functions show.
view Page(edit q: Text = opening_query, edit only: Text = "", edit narrower: Bool = false) at "/" {
  live reading = signature.reading_of(@q)

  // A signature is unfinished for most of the time that it's being typed. The results for the last
  // whole one stay until there's another, so that the page doesn't flicker.
  var last_whole: Signature? = none
  live searched: Signature? = match @reading {
    :understood(query) => query
    :mistaken(_) => @last_whole
    :blank => none
  }

  live cautions = advice.cautions(@q, @searched)

  task remember {
    restart on @reading

    @last_whole = @searched
  }

  var listener = shortcuts.Listener()
  live commands = [shortcuts.Command { id: 0, label: "Go to the signature", keys: "/" }]

  <div on.keydown={if @listener.press(event, @commands) is not none { Window.focus("signature") }}>
    <header>
      <hgroup>
        <h1>"Functions Found by Type"</h1>
        <p>"You know what goes in and what comes out. Find out what it's called."</p>
      </hgroup>
      <SearchBox text={edit @q} reading={@reading}/>
    </header>
    <main>
      <div>
        if @searched is some(query) {
          if @reading is :mistaken(_) { <StillShowing query={query}/> }
          <Matches
            query={query}
            cautions={@cautions}
            ticks={edit @only}
            shows_narrower={edit @narrower}
          />
        } else {
          <div class="stack">
            <Cautions cautions={@cautions}/>
            <Catalog/>
          </div>
        }
      </div>
      <Notation/>
    </main>
    <toasts.ToastList/>
  </div>
}

view StillShowing(query: Signature) {
  <p id="still-showing" class="muted">
    "Still showing the results for "
    <TypeText whole={query.type} names={spelling.names_as_typed(query)}/>
  </p>
}
