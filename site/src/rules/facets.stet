// Narrows the results by module and by the adjustments that they need.
import ./fits { Adjustment, Fit }
import ./library
import ./recipe { Recipe }
import ./search { has_exact_first }

pub table Facet | title: Str {
  adjustment    | "Adjustment needed"
  module        | "Module"
}

// Something that can be ticked.
pub type Choice = unadjusted | needs(Adjustment) | two_functions | module(Text)

fn Choice.facet(self) -> Facet {
  if self is :module(_) { :module } else { :adjustment }
}

pub fn Choice.label(self) -> Text {
  match self {
    :unadjusted => "None"
    :needs(adjustment) => adjustment.label
    :two_functions => "Two functions"
    :module(name) => name
  }
}

// What stands for it in the address.
fn Choice.word(self) -> Text {
  match self {
    :needs(adjustment) => adjustment.name
    :two_functions => "combined"
    else => @label()
  }
}

// The choices that let a single function or a recipe through.
type Tags = List<Choice>

fn fit_tags(fit: Fit) -> Tags {
  if fit.adjustments.is_empty() { return [:unadjusted, :module(fit.entry.module)] }
  fit.adjustments.map(adjustment => Choice.needs(adjustment)) + [Choice.module(fit.entry.module)]
}

fn recipe_tags(recipe: Recipe) -> Tags {
  [:two_functions, :module(recipe.outer.module), :module(recipe.inner.module)]
}

const choices: List<Choice> = [Choice.unadjusted]
  + Adjustment.all.map(adjustment => Choice.needs(adjustment))
  + [Choice.two_functions]
  + library.modules.map(name => Choice.module(name))

pub data Filters { ticked: List<Choice> }

// The address keeps a word for each tick. A word that means nothing is ignored.
pub fn from_words(text: Str) -> Filters {
  Filters { ticked: choices.filter(choice => text.words().list().has(choice.word())) }
}

pub fn Filters.words_after_toggling(self, toggled: Choice) -> Text {
  choices
    .filter(choice => @ticked.has(choice) != (choice == toggled))
    .map(choice => choice.word())
    .join(" ")
}

// A facet with no ticks lets everything through, and otherwise any one of its ticks will do.
fn Filters.passes(self, facet: Facet, tags: Tags) -> Bool {
  @ticked.all(choice => choice.facet() != facet)
    or @ticked.any(choice => choice.facet() == facet and tags.has(choice))
}

fn Filters.passes_both(self, tags: Tags) -> Bool {
  @passes(:adjustment, tags) and @passes(:module, tags)
}

spec fn is_asked_for(fit: Fit, ticked: [Choice]) -> Bool {
  has_module =
    ticked.all(choice => choice is not :module(_)) or ticked.has(:module(fit.entry.module))
  has_adjustment = ticked.all(choice => choice is :module(_))
    or (fit.adjustments.is_empty() and ticked.has(:unadjusted))
    or any adjustment in fit.adjustments { ticked.has(:needs(adjustment)) }
  has_module and has_adjustment
}

pub fn Filters.keep(self, found: [Fit]) -> List<Fit> {
  claim if has_exact_first(found) { has_exact_first(result) }
  claim result == found.filter(fit => is_asked_for(fit, @ticked))

  found.filter(fit => @passes_both(fit_tags(fit)))
}

spec fn is_recipe_asked_for(recipe: Recipe, ticked: [Choice]) -> Bool {
  has_module = ticked.all(choice => choice is not :module(_))
    or ticked.has(:module(recipe.outer.module))
    or ticked.has(:module(recipe.inner.module))
  has_module and (ticked.all(choice => choice is :module(_)) or ticked.has(:two_functions))
}

pub fn Filters.keep_recipes(self, recipes: [Recipe]) -> List<Recipe> {
  claim result == recipes.filter(recipe => is_recipe_asked_for(recipe, @ticked))

  recipes.filter(recipe => @passes_both(recipe_tags(recipe)))
}

pub fn without_narrower(found: [Fit]) -> List<Fit> {
  claim if has_exact_first(found) { has_exact_first(result) }
  claim result == found.filter(fit => not fit.adjustments.has(:narrowed))

  found.filter(fit => fit.group() != :narrower)
}

pub data Option { choice: Choice, count: Int, is_ticked: Bool }

// A count heeds the other facet's ticks. A ticked choice is always offered, so it can be unticked.
pub fn Filters.options(self, facet: Facet, found: [Fit], recipes: [Recipe]) -> List<Option> {
  all = found.map(fit_tags) + recipes.map(recipe_tags)
  other: Facet = if facet == :module { :adjustment } else { :module }
  choices
    .filter(choice => choice.facet() == facet)
    .filter(choice => @ticked.has(choice) or all.any(tags => tags.has(choice)))
    .map(choice => Option {
      choice,
      count: all.count(tags => tags.has(choice) and @passes(other, tags)),
      is_ticked: @ticked.has(choice),
    })
}
