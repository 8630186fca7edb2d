// The field that she types in, and what the page makes of it.
import icons { Icon }
import widgets/shortcuts
import ../rules/english
import ../rules/field { Contents }
import ../rules/signature { Mistake }

const examples: List<(Text, Text)> = [
  ("a list of pairs to a pair of lists", "[(a, b)] -> ([a], [b])"),
  ("smooth a series", "Int -> [Float] -> [Float]"),
  ("a fold, in the wrong order", "[item] -> total -> (total -> item -> total) -> total"),
  ("one cell of a matrix", "Matrix a -> Int -> Int -> Maybe a"),
  ("anything from a graph", "Graph Paper -> _"),
  ("titles, by two functions", "[Paper] -> [Text]"),
]

pub view SearchBox(edit text: Text, contents: Contents) {
  <search>
    <div class="field">
      <Icon name={icons.search}/>
      <input
        id="signature"
        aria-label="Type signature"
        aria-keyshortcuts="/"
        aria-describedby="reading"
        aria-invalid={contents.is_mistaken()}
        placeholder="what it takes -> what it returns"
        autocomplete="off"
        autocapitalize="none"
        spellcheck="false"
        value={edit @text}
      />
      <span class="wide-only shortcut-hint" aria-hidden="true"><shortcuts.KeyCaps keys="/"/></span>
      if not @text.is_empty() {
        <button
          class="ghost icon"
          aria-label="Clear the signature"
          on.click={
            @text = ""
            Window.focus("signature")
          }
        >
          <Icon name={icons.x}/>
        </button>
      }
    </div>
    <p id="reading">
      match contents {
        :empty => "Type what the function takes, an arrow, and what it returns."
        :signature(signature) => "{english.reading(signature)}"
        :name(named)
          | :name_and_variable(
            named, _,
          ) => "The name of {named.size.with_noun("function", "functions")}."
        :wrong_name(name) => <Complaint mistake={no_function_called(name)}/>
        :unfinished(mistake) => <Complaint mistake={mistake}/>
      }
    </p>
    <nav aria-label="Examples">
      <span>"Try"</span>
      for (label, example) in examples key label {
        <a class="example" href="/?q={example}">{label}</a>
      }
    </nav>
    <nav class="help" aria-label="Help">
      <button class="link" on.click={Window.scroll_to("notation")}>"The notation"</button>
      <a href="/?q=">"Browse the library"</a>
    </nav>
  </search>
}

fn no_function_called(name: Str) -> Mistake {
  Mistake { message: "No function has that name.", before: "", blamed: name, after: "" }
}

view Complaint(mistake: Mistake) {
  <code>{mistake.before}<mark>{mistake.blamed}</mark>{mistake.after}</code>
  <strong>" {mistake.message}"</strong>
}
