// Decides whose results show below the search box.
import ./field { Contents }
import ./signature { Signature }

// The signature whose results show. One is unfinished for most of the time that it's being typed,
// and the results for the last whole one stay meanwhile, so that the page doesn't flicker.
pub fn searched(contents: Contents, last_whole: Signature?) -> Signature? {
  claim if contents is :signature(whole) | :name_and_variable(_, whole) { result == whole }
  claim if contents is :unfinished(_) { result == last_whole }
  claim if contents is :empty | :name(_) | :wrong_name(_) { result is none }

  if contents is :unfinished(_) { last_whole } else { contents.whole_signature() }
}

// The last whole signature, once she has seen the page for these contents.
pub fn last_whole_after(contents: Contents, before: Signature?) -> Signature? {
  // She's never told that a search is still showing, unless its results were shown.
  claim result is none or result == before or result == searched(contents, before)

  // Those that she saw last are kept, and looking up a name doesn't lose them.
  claim if searched(contents, before) is some(shown) { result == shown }
  claim if contents is :name(_) { result == before }
  claim if contents is :empty | :wrong_name(_) { result is none }

  if contents is :name(_) { before } else { searched(contents, before) }
}
