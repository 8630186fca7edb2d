import widgets/shortcuts
import widgets/toasts
import ./rules/advice
import ./rules/library
import ./rules/lookup
import ./rules/signature { Signature }
import ./rules/spelling
import ./views/catalog { Catalog }
import ./views/matches { Cautions, Matches }
import ./views/notation { Notation }
import ./views/results { ByName }
import ./views/search_box { SearchBox }
import ./views/type_text { TypeText }

// This has one result in each group, so the first screen shows what the page does.
const opening_query = "[(Text, Float)] -> ([Text], [Float])"

// The address holds the signature or name, the ticked facets and whether narrower functions show.
view Page(edit q: Text = opening_query, edit only: Text = "", edit narrower: Bool = false) at "/" {
  live request = lookup.request_of(@q, library.entries)
  live reading = @request.reading

  // A signature is unfinished for most of the time that it's being typed. The results for the last
  // whole one stay until there's another, so that the page doesn't flicker.
  var last_whole: Signature? = none
  live searched: Signature? = match @reading {
    :understood(query) => query
    :mistaken(_) if not @request.is_unknown_name() => @last_whole
    else => none
  }

  live cautions = advice.cautions(@q, @searched)

  task remember {
    restart on @reading

    @last_whole = @searched
  }

  var listener = shortcuts.Listener()
  live commands = [shortcuts.Command { id: 0, label: "Go to the signature", keys: "/" }]

  <div on.keydown={if @listener.press(event, @commands) is not none { Window.focus("signature") }}>
    <header>
      <hgroup>
        <h1>"Functions Found by Type"</h1>
        <p>"You know what goes in and what comes out. Find out what it's called."</p>
      </hgroup>
      <SearchBox text={edit @q} request={@request}/>
    </header>
    <main>
      <div>
        <ByName entries={@request.named}/>
        if @searched is some(query) and not @request.is_only_name() {
          if @request.is_mistaken() { <StillShowing query={query}/> }
          if @request.is_name() { <AlsoVariable query={query}/> }
          <Matches
            typed={@q}
            query={query}
            is_name={@request.is_name()}
            cautions={@cautions}
            ticks={edit @only}
            shows_narrower={edit @narrower}
          />
        } else if not @request.is_name() {
          <div class="stack">
            <Cautions cautions={@cautions}/>
            <Catalog/>
          </div>
        }
      </div>
      <Notation/>
    </main>
    <toasts.ToastList/>
  </div>
}

view AlsoVariable(query: Signature) {
  <p id="also-variable" class="muted">
    "As a type, "
    <TypeText whole={query.type} names={spelling.names_as_typed(query)}/>
    " is a variable."
  </p>
}

view StillShowing(query: Signature) {
  <p id="still-showing" class="muted">
    "Still showing the results for "
    <TypeText whole={query.type} names={spelling.names_as_typed(query)}/>
  </p>
}
