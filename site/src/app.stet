import widgets/shortcuts
import widgets/toasts
import ./rules/advice
import ./rules/field
import ./rules/library
import ./rules/showing
import ./rules/signature { Signature }
import ./rules/spelling
import ./table_place
import ./views/catalog { Catalog }
import ./views/matches { Cautions, Matches }
import ./views/notation { Notation }
import ./views/results { ByName }
import ./views/search_box { SearchBox }
import ./views/type_text { TypeText }

// This has one result in each group, so the first screen shows what the page does.
const opening_query = "[(Text, Float)] -> ([Text], [Float])"

// The address holds the signature or name, the ticked facets and whether narrower functions show.
// table_place.stet keeps the library's table there too.
view Page(
  edit q: Text = opening_query,
  edit only: Text = "",
  edit narrower: Bool = false,
  edit browsing: Bool = false,
) at "/" {
  live contents = field.contents_of(@q, library.entries)

  var last_whole: Signature? = none

  // `browsing` says that the table is below a mistake, so that Back can't put a later search there.
  live earlier: Signature? = if @browsing { none } else { @last_whole }
  live searched = showing.searched(@contents, @earlier)
  live cautions = advice.cautions(@q, @searched)

  task remember {
    restart on @contents, @browsing

    @last_whole = showing.last_whole_after(@contents, @earlier)
  }

  live shows_library = @searched is none and @contents is not :name(_)

  task follow_library {
    restart on @contents, @browsing

    @browsing = @shows_library and @contents is :unfinished(_)
    if not @shows_library { table_place.move_to(table_place.fresh) }
  }

  var listener = shortcuts.Listener()
  live commands = [shortcuts.Command { id: 0, label: "Go to the signature", keys: "/" }]

  <div on.keydown={if @listener.press(event, @commands) is not none { Window.focus("signature") }}>
    <header>
      <hgroup>
        <h1>"Functions Found by Type"</h1>
        <p>"You know what goes in and what comes out. Find out what it's called."</p>
      </hgroup>
      <SearchBox text={edit @q} contents={@contents}/>
    </header>
    <main>
      <div>
        <ByName entries={@contents.named()}/>
        if @searched is some(query) {
          if @contents is :unfinished(_) { <StillShowing query={query}/> }
          if @contents is :name_and_variable(_, _) { <AlsoVariable query={query}/> }
          <Matches
            typed={@q}
            query={query}
            is_name={@contents is :name_and_variable(_, _)}
            cautions={@cautions}
            ticks={edit @only}
            shows_narrower={edit @narrower}
          />
        } else if @shows_library {
          <div class="stack">
            <Cautions cautions={@cautions}/>
            <Catalog/>
          </div>
        }
      </div>
      <Notation/>
    </main>
    <toasts.ToastList/>
  </div>
}

view AlsoVariable(query: Signature) {
  <p id="also-variable" class="muted">
    "As a type, "
    <TypeText whole={query.type} names={spelling.names_as_typed(query)}/>
    " is a variable."
  </p>
}

view StillShowing(query: Signature) {
  <p id="still-showing" class="muted">
    "Still showing the results for "
    <TypeText whole={query.type} names={spelling.names_as_typed(query)}/>
  </p>
}
