// Decides what shows below the search box, and what's remembered for the next text.
import ./field { Contents }
import ./signature { Signature }

// What comes after any functions that she named.
pub type Below = results(Signature) | library | nothing

// `last_whole` and `is_browsing` are for the page to keep, and pass to the next `decide`.
pub data Showing { below: Below, last_whole: Signature? = none, is_browsing: Bool = false }

// A signature is unfinished for most of the time that it's being typed, and the results for the
// last whole one stay meanwhile, so that the page doesn't flicker. `is_browsing` says that this
// text had the library below it, which Back mustn't replace with a search that she made later.
pub fn decide(contents: Contents, last_whole: Signature?, is_browsing: Bool) -> Showing {
  spec before = if is_browsing { none } else { last_whole }
  claim if contents is :signature(whole) | :name_and_variable(_, whole) {
    result.below == :results(whole)
  }

  claim if contents is :unfinished(_) {
    if before is some(whole) { result.below == :results(whole) } else { result.below == :library }
  }

  // She's never told that a search is still showing, unless its results were shown.
  claim if result.last_whole is some(kept) { before == kept or result.below == :results(kept) }

  // Those that she saw last are kept, and looking up a name doesn't lose them.
  claim if result.below is :results(shown) { result.last_whole == shown }
  claim if contents is :name(_) { result.below == :nothing and result.last_whole == before }
  claim if contents is :empty | :wrong_name(_) {
    result.below == :library and result.last_whole is none
  }

  earlier = if is_browsing { none } else { last_whole }
  match contents {
    :signature(whole) | :name_and_variable(_, whole) => results_for(whole)
    :name(_) => Showing { below: :nothing, last_whole: earlier }
    :empty | :wrong_name(_) => Showing { below: :library }
    :unfinished(_) if earlier is some(whole) => results_for(whole)
    :unfinished(_) => Showing { below: :library, is_browsing: true }
  }
}

fn results_for(whole: Signature) -> Showing {
  Showing { below: :results(whole), last_whole: whole }
}
