// Links to signatures that are close to hers, and find something that hers doesn't.
import ../rules/nearby_searches { NearbySearch }

const max_named = 3

pub view Nearby(searches: [NearbySearch]) {
  if searches.is_empty() { return }
  <nav aria-label="Nearby searches" id="nearby">
    <h2 class="eyebrow">"Nearby searches"</h2>
    for nearby in searches key nearby.reason {
      <a href="/?q={nearby.signature}">
        <code>{nearby.signature}</code>
        <span>"{nearby.reason}: {in_short(nearby.finds)}"</span>
      </a>
    }
  </nav>
}

fn in_short(names: [Text]) -> Text {
  if names.size <= max_named { return names.join(", ") }
  "{names[..max_named].join(", ")} and {names.size - max_named} more"
}
