// Links to signatures that are close to hers, and find something that hers doesn't.
import ../rules/advice { Suggestion }

const max_named = 3

pub view Nearby(suggestions: [Suggestion]) {
  if suggestions.is_empty() { return }
  <nav aria-label="Nearby searches" id="nearby">
    <h2 class="eyebrow">"Nearby searches"</h2>
    for suggestion in suggestions key suggestion.reason {
      <a href="/?q={suggestion.signature}">
        <code>{suggestion.signature}</code>
        <span>"{suggestion.reason}: {in_short(suggestion.finds)}"</span>
      </a>
    }
  </nav>
}

fn in_short(names: [Text]) -> Text {
  if names.size <= max_named { return names.join(", ") }
  "{names[..max_named].join(", ")} and {names.size - max_named} more"
}
