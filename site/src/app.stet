import widgets/shortcuts
import widgets/toasts
import ./rules/field
import ./rules/library
import ./views/answer { Answer }
import ./views/notation { Notation }
import ./views/search_box { SearchBox }

// This has one result in each group, so the first screen shows what the page does.
const opening_signature = "[(Text, Float)] -> ([Text], [Float])"

// The address holds the field's text, the ticked facets, whether narrower functions show, and
// whether the library is below an unfinished signature. table_place.stet keeps the rest of it.
view Page(
  edit q: Text = opening_signature,
  edit only: Text = "",
  edit narrower: Bool = false,
  edit browsing: Bool = false,
) at "/" {
  live contents = field.contents_of(@q, library.entries)

  var listener = shortcuts.Listener()
  live commands = [shortcuts.Command { id: 0, label: "Go to the signature", keys: "/" }]

  <div on.keydown={if @listener.press(event, @commands) is not none { Window.focus("signature") }}>
    <header>
      <hgroup>
        <h1>"Functions Found by Type"</h1>
        <p>"You know what goes in and what comes out. Find out what it's called."</p>
      </hgroup>
      <SearchBox text={edit @q} contents={@contents}/>
    </header>
    <main>
      <Answer
        typed={@q}
        contents={@contents}
        ticks={edit @only}
        shows_narrower={edit @narrower}
        is_browsing={edit @browsing}
      />
      <Notation/>
    </main>
    <toasts.ToastList/>
  </div>
}
