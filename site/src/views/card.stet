// One function that fits, with the replacements that make it so.
import ../rules/fits { Fit }
import ../rules/signature { Signature }
import ../rules/spelling
import ./type_text { ReplacementText, TypeText }
import ./wiring { Lengthening, Rearrangement }

pub view Card(query: Signature, fit: Fit, on.explain) {
  names = spelling.names_for_match(query, fit.wanted, fit.entry.type)
  replacements = fit.replacements()

  <article class="group-{fit.group().name}">
    <header>
      <h3><span>"{fit.entry.module}."</span>{fit.entry.name}</h3>
      for adjustment in fit.adjustments { <span class="adjustment">{adjustment.label}</span> }
    </header>
    <p class="offered"><TypeText whole={fit.entry.type} names={names}/></p>
    <p class="summary">{fit.entry.summary}</p>
    <footer>
      if not replacements.is_empty() {
        <ul class="replacements" aria-label="Replacements">
          for at, replacement in replacements key at {
            <li><ReplacementText replacement={replacement} names={names}/></li>
          }
        </ul>
      }
      <button
        class="link"
        aria-label="Show the steps for {fit.entry.full_name()}"
        on.click={on.explain()}
      >
        "Show the steps"
      </button>
    </footer>
    if fit.arrangement is some(way) { <Lengthening way={way} names={names}/> }
    if fit.shown_arrangement() is some(way) {
      <Rearrangement function_name={fit.entry.full_name()} way={way} names={names}/>
    }
  </article>
}
