// The key to the notation.
import ../rules/vocabulary { Known }

const forms: List<(Text, Text)> = [
  ("a -> b", "takes a, returns b"),
  ("a -> b -> c", "takes a, then b"),
  ("(a -> b) -> c", "takes a function"),
  ("[a]", "a list"),
  ("(a, b)", "a pair, or tuple"),
  ("Maybe a", "an a, or nothing"),
  ("Int, Text", "particular types"),
  ("a, item", "variables"),
  ("_", "you don't mind"),
]

pub view Notation() {
  <aside id="notation" aria-label="Notation">
    <h2 class="eyebrow">"The notation"</h2>
    <dl>
      for (form, meaning) in forms key form {
        <dt><code>{form}</code></dt>
        <dd>{meaning}</dd>
      }
    </dl>
    <h2 class="eyebrow">"Names"</h2>
    <p>
      "You can type a function's name instead, such as "<code>"Stats.mean"</code>" or just "
      <code>"mean"</code>", to look it up."
    </p>
    <h2 class="eyebrow">"Variables"</h2>
    <p>
      "A name that begins with a small letter is a variable. It stands for any type, but the same "
      "one wherever it appears. Yours are "<b class="yours">"a, b, c"</b>" and the library's are "
      <b class="theirs">"α, β, γ"</b>". What you call them makes no difference."
    </p>
    <h2 class="eyebrow">"Types in the library"</h2>
    <p>{Known.all.map(known => known.usage().replace(" ", "\u{a0}")).join(", ")}</p>
  </aside>
}
