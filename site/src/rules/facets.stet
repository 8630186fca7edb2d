// Narrows the results by module and by the adjustments that they need.
import ./fits { Adjustment, Fit }
import ./library
import ./search { has_exact_first }

pub table Facet | title: Str {
  adjustment    | "Adjustment needed"
  module        | "Module"
}

// Something that can be ticked.
pub type Choice = unadjusted | needs(Adjustment) | module(Text)

fn Choice.facet(self) -> Facet {
  if self is :module(_) { :module } else { :adjustment }
}

pub fn Choice.label(self) -> Text {
  match self {
    :unadjusted => "None"
    :needs(adjustment) => adjustment.label
    :module(name) => name
  }
}

fn Choice.word(self) -> Text {
  if self is :needs(adjustment) { adjustment.name } else { @label() }
}

fn Choice.admits(self, fit: Fit) -> Bool {
  match self {
    :unadjusted => fit.adjustments.is_empty()
    :needs(adjustment) => fit.adjustments.has(adjustment)
    :module(name) => fit.entry.module == name
  }
}

const choices: List<Choice> = [Choice.unadjusted]
  + Adjustment.all.map(adjustment => Choice.needs(adjustment))
  + library.modules.map(name => Choice.module(name))

pub data Filters { ticked: List<Choice> }

// The address keeps a word for each tick. A word that means nothing is ignored.
pub fn from_words(text: Str) -> Filters {
  Filters { ticked: choices.filter(choice => text.words().list().has(choice.word())) }
}

pub fn Filters.words_after_toggling(self, toggled: Choice) -> Text {
  choices
    .filter(choice => @ticked.has(choice) != (choice == toggled))
    .map(choice => choice.word())
    .join(" ")
}

// A facet with no ticks lets everything through, and otherwise any one of its ticks will do.
fn Filters.passes(self, facet: Facet, fit: Fit) -> Bool {
  @ticked.all(choice => choice.facet() != facet)
    or @ticked.any(choice => choice.facet() == facet and choice.admits(fit))
}

spec fn is_asked_for(fit: Fit, ticked: [Choice]) -> Bool {
  has_module =
    ticked.all(choice => choice is not :module(_)) or ticked.has(:module(fit.entry.module))
  has_adjustment = ticked.all(choice => choice is :module(_))
    or (fit.adjustments.is_empty() and ticked.has(:unadjusted))
    or any adjustment in fit.adjustments { ticked.has(:needs(adjustment)) }
  has_module and has_adjustment
}

pub fn Filters.keep(self, found: [Fit]) -> List<Fit> {
  claim if has_exact_first(found) { has_exact_first(result) }
  claim if @ticked.is_empty() { result == found }
  claim result == found.filter(fit => is_asked_for(fit, @ticked))

  found.filter(fit => @passes(:adjustment, fit) and @passes(:module, fit))
}

pub fn without_narrower(found: [Fit]) -> List<Fit> {
  claim if has_exact_first(found) { has_exact_first(result) }
  claim result == found.filter(fit => not fit.adjustments.has(:narrowed))

  found.filter(fit => fit.group() != :narrower)
}

pub data Option { choice: Choice, count: Int, is_ticked: Bool }

// A count heeds the other facet's ticks. A ticked choice is always offered, so it can be unticked.
pub fn Filters.options(self, facet: Facet, found: [Fit]) -> List<Option> {
  other: Facet = if facet == :module { :adjustment } else { :module }
  choices
    .filter(choice => choice.facet() == facet)
    .filter(choice => @ticked.has(choice) or found.any(fit => choice.admits(fit)))
    .map(choice => Option {
      choice,
      count: found.count(fit => choice.admits(fit) and @passes(other, fit)),
      is_ticked: @ticked.has(choice),
    })
}
