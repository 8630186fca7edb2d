// Finds functions by their names, for when the field holds one.
import unicode
import ./library { Entry }
import ./signature { Mistake, Reading, Signature }
import ./tokens
import ./vocabulary

// What the field holds: the functions that it names, if any, and how it reads as a signature.
pub data Request { named: List<Entry>, reading: Reading }

const unknown_name_message = "No function has that name."

spec fn is_called(entry: Entry, name: Str) -> Bool {
  vocabulary.find(name) is none
    and (name.lower_ascii() == "{entry.module}.{entry.name}".lower_ascii()
      or name.lower_ascii() == entry.name.lower_ascii())
}

pub fn request_of(typed: Str, entries: [Entry]) -> Request {
  spec name = unicode.trim(typed)
  claim result.named == entries.filter(entry => is_called(entry, name))
  claim if not tokens.is_dotted_name(name) { result.reading == signature.reading_of(typed) }

  // She's never told that a name she got right is a mistake.
  claim if entries.any(entry => is_called(entry, name)) { not result.is_mistaken() }

  // No function's name takes a search away from her, whatever she calls her variables.
  claim if signature.reading_of(typed) is :understood(query) {
    result.reading == :understood(query)
      and (query.type.variables().is_empty() or not result.is_only_name())
  }

  named = named_by(typed, entries)
  reading = signature.reading_of(typed)
  if named.is_empty() and reading is :mistaken(_) and tokens.is_dotted_name(unicode.trim(typed)) {
    mistake = Mistake {
      message: unknown_name_message,
      before: "",
      blamed: unicode.trim(typed),
      after: "",
    }

    return Request { named, reading: :mistaken(mistake) }
  }

  Request { named, reading }
}

pub fn Request.is_name(self) -> Bool { not @named.is_empty() }

pub fn Request.is_mistaken(self) -> Bool { not @is_name() and @reading is :mistaken(_) }

fn Request.is_unknown_name(self) -> Bool {
  not @is_name() and @reading is :mistaken(mistake) and mistake.message == unknown_name_message
}

// Any other mistake is taken for a signature that she's still typing.
pub fn Request.is_unfinished(self) -> Bool { @is_mistaken() and not @is_unknown_name() }

// A name such as `length` is a variable too, and renaming `a` to that mustn't change the results.
fn Request.is_only_name(self) -> Bool {
  :understood(query) = @reading else return @is_name()
  @is_name() and query.type.variables().is_empty()
}

// The signature whose results show. One is unfinished for most of the time that it's being typed,
// and the results for the last whole one stay meanwhile, so that the page doesn't flicker.
pub fn Request.searched(self, last_whole: Signature?) -> Signature? {
  claim if @reading is :understood(query) and not @is_only_name() { result == query }
  claim if @is_unfinished() { result == last_whole }
  claim if @reading is :blank or @is_only_name() or @is_unknown_name() { result is none }

  if @is_unfinished() { return last_whole }
  if @reading is :understood(query) and not @is_only_name() { query } else { none }
}

// The last whole signature, once she has seen the page for this request.
pub fn Request.last_whole_after(self, before: Signature?) -> Signature? {
  // She's never told that a search is still showing, unless its results were shown.
  claim result is none or result == before or result == @searched(before)

  // Those that she saw last are kept, and looking up a name doesn't lose them.
  claim if @searched(before) is some(shown) { result == shown }
  claim if @is_only_name() { result == before }
  claim if @is_unknown_name() or (@reading is :blank and not @is_name()) { result is none }

  if @is_only_name() { before } else { @searched(before) }
}

fn named_by(typed: Str, entries: [Entry]) -> List<Entry> {
  name = unicode.trim(typed)
  if vocabulary.find(name) is not none { return [] }

  wanted = name.lower_ascii()
  entries.filter(entry => {
    entry.name.lower_ascii() == wanted or entry.full_name().lower_ascii() == wanted
  })
}
