// Everything that's found for one signature, beside the facets that narrow it.
import ../rules/facets { Choice, Facet, Option }
import ../rules/library { Entry }
import ../rules/nearby_searches
import ../rules/recipe_search
import ../rules/search { search }
import ../rules/signature { Signature }
import ./nearby { Nearby }
import ./results { Recipes, Results }
import ./why_not { WhyNot }

// If her signature is also a function's name, she has found something, even if nothing fits it.
pub view Matches(
  signature: Signature,
  is_name: Bool,
  cautions: [Text],
  edit ticks: Text,
  edit shows_narrower: Bool,
  on.show_steps: Entry,
) {
  live unified = search(signature.type, library.entries)
  live found = if @shows_narrower { @unified } else { facets.without_narrower(@unified) }
  live recipes = recipe_search.find(signature.type, library.entries, @unified)
  live filters = facets.from_words(@ticks)
  live shown = @filters.keep(@found)
  live shown_recipes = @filters.keep_recipes(@recipes)
  live narrower_count = @unified.count(fit => fit.group() == :narrower)
  live nearby = nearby_searches.find(signature, @found.map(fit => fit.entry.full_name()))

  <div class="matches">
    <div class="facets" tabindex="-1">
      if not (is_name and @found.is_empty()) {
        <p role="status">
          <b>"{@found.size}"</b>" of {library.entries.size} functions "
          if @found.size == 1 { "fits" } else { "fit" }
          if @shown.size < @found.size { ", and the filters hide {@found.size - @shown.size}" }
        </p>
      }
      for facet in Facet.all {
        <FacetList
          facet={facet}
          options={@filters.options(facet, @found, @recipes)}
          on.toggle={@ticks = @filters.words_after_toggling(value)}
        />
      }
      if not @filters.ticked.is_empty() {
        <button class="small" on.click={@ticks = ""}>"Clear the filters"</button>
      }
    </div>
    <div class="results">
      <Cautions cautions={cautions}/>
      if @found.is_empty() and @recipes.is_empty() {
        if not is_name {
          <p class="nothing">"Nothing in the library fits this type."</p>
        }
      } else {
        if @found.is_empty() { <p class="nothing">"No single function fits this type."</p> }
        if @shown.is_empty() and @shown_recipes.is_empty() {
          <p class="nothing">"The filters hide everything that fits."</p>
        }
      }
      <Results signature={signature} shown={@shown} on.show_steps={on.show_steps(value)}/>
      if @narrower_count > 0 {
        <p class="narrower">
          "{@narrower_count.with_noun("function fits", "functions fit")} only if your own variables are replaced. "
          <button class="link" on.click={@shows_narrower = not @shows_narrower}>
            if @shows_narrower { "Hide narrower functions" } else { "Show narrower functions" }
          </button>
        </p>
      }
      <Recipes key={signature} signature={signature} shown={@shown_recipes}/>
      <Nearby searches={@nearby}/>
      <WhyNot on.pick={on.show_steps(value)}/>
    </div>
  </div>
}

pub view Cautions(cautions: [Text]) {
  for caution in cautions { <div class="alert warning">{caution}</div> }
}

view FacetList(facet: Facet, options: [Option], on.toggle: Choice) {
  if options.is_empty() { return }
  <fieldset id="by-{facet.name}">
    <legend class="eyebrow">{facet.title}</legend>
    <div>
      for option in options key option.choice.label() {
        <label class.muted={option.count == 0}>
          <input type="checkbox" checked={option.is_ticked} on.change={on.toggle(option.choice)}/>
          "{option.choice.label()} "
          <span>"{option.count}"</span>
        </label>
      }
    </div>
  </fieldset>
}
