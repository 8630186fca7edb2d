// The functions that she named, each group of those that fit, and the recipes, under their
// headings.
import ../rules/fits { Fit, Group }
import ../rules/library { Entry }
import ../rules/recipe { Recipe }
import ../rules/signature { Signature }
import ./card { Card, NamedCard, RecipeCard }

pub view ByName(entries: [Entry]) {
  if entries.is_empty() { return }
  <section id="by-name" class="group-named" aria-label="By name">
    <hgroup>
      <h2>"By name " <span>"{entries.size}"</span></h2>
      <p>"Choose a type to see what else does the same job."</p>
    </hgroup>
    for entry in entries key entry.full_name() { <NamedCard entry={entry}/> }
  </section>
}

table title(group: Group) -> Str {
  :exact      => "Exact"
  :general    => "More general"
  :rearranged => "Rearranged"
  :narrower   => "Narrower"
}

table meaning(group: Group) -> Str {
  :exact      => "Your type, give or take the variables' names."
  :general    => "These work for your types, and for others too."
  :rearranged => "The same values, in another order or other tuples."
  :narrower   => "These do only a special case of what you asked."
}

// The fits are drawn in the order that they're given, which is the order that's proved.
pub view Results(signature: Signature, shown: [Fit], on.show_steps: Entry) {
  for at, fit in shown key fit.entry.full_name() {
    group = fit.group()
    if at == 0 or shown[at - 1].group() != group {
      <hgroup class="group-{group.name}">
        <h2>"{title(group)} " <span>"{shown.count(other => other.group() == group)}"</span></h2>
        <p>{meaning(group)}</p>
      </hgroup>
    }
    <Card signature={signature} fit={fit} on.show_steps={on.show_steps(fit.entry)}/>
  }
}

const first_count = 10

pub view Recipes(signature: Signature, shown: [Recipe]) {
  var shows_all = false
  live drawn_count = if @shows_all { shown.size } else { min(shown.size, first_count) }

  if shown.is_empty() { return }
  <section id="recipes" class="group-recipes" aria-label="Two functions">
    <hgroup>
      <h2>"Two functions " <span>"{shown.size}"</span></h2>
      <p>"One makes an argument for the other."</p>
    </hgroup>
    for recipe in shown[..@drawn_count] key recipe.title() {
      <RecipeCard signature={signature} recipe={recipe}/>
    }
    if @drawn_count < shown.size {
      <button
        on.click={
          @shows_all = true

          // The button goes, so she carries on from the first card that it added.
          Window.focus_match("#recipes article", first_count)
        }
      >
        "Show {(shown.size - @drawn_count).with_noun("more recipe", "more recipes")}"
      </button>
    }
  </section>
}
