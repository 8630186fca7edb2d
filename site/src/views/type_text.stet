// Draws types, with each variable in its owner's color.
import ../rules/replacing { Replacement }
import ../rules/spelling { Names, Span }
import ../rules/types { Type }

pub view TypeText(whole: Type, names: Names) {
  <Spans spans={spelling.excerpt(whole)} names={names}/>
}

pub view ReplacementText(replacement: Replacement, names: Names) {
  start: List<Span> = [:variable(replacement.variable), :sign(" = ")]

  <Spans spans={start + spelling.excerpt(replacement.value)} names={names}/>
}

pub view Spans(spans: [Span], names: Names) {
  <code>
    for at, span in spans key at {
      match span {
        :sign(text) => <span class="sign">{text}</span>
        :type_name(text) => <span>{text}</span>
        :variable(variable) => <var class="of-{variable.owner.name}">{names[variable]}</var>
      }
    }
  </code>
}
