// Tells which kind of text the field holds.
import unicode
import ./library { Entry }
import ./lookup { is_called }
import ./signature { Mistake, Signature }
import ./tokens

pub type Contents =
  | empty
  | signature(Signature)
  // The name of these functions.
  | name(List<Entry>)
  // A name such as `length` is a variable too, and renaming `a` to that mustn't change the results.
  | name_and_variable(List<Entry>, Signature)
  // A dotted name that no function has.
  | wrong_name(Text)
  // Any other mistake is taken for a signature that she's still typing.
  | unfinished(Mistake)

pub fn contents_of(typed: Str, entries: [Entry]) -> Contents {
  spec trimmed = unicode.trim(typed)
  spec is_name = entries.any(entry => is_called(entry, trimmed))
  claim result.named() == entries.filter(entry => is_called(entry, trimmed))
  claim (result is :name(_) | :name_and_variable(_, _)) == is_name
  claim if not is_name and not tokens.is_dotted_name(trimmed) {
    match signature.reading_of(typed) {
      :blank => result == :empty
      :mistaken(mistake) => result == :unfinished(mistake)
      :understood(parsed) => result == :signature(parsed)
    }
  }

  // She's never told that a name she got right is a mistake.
  claim if is_name { not result.is_mistaken() }

  // No function's name changes a search or takes it from her, whatever she calls her variables.
  claim if result.whole_signature() is some(parsed) {
    signature.reading_of(typed) == :understood(parsed)
  }

  claim if signature.reading_of(typed) is :understood(parsed) {
    (result.whole_signature() is none) == (is_name and parsed.type.variables().is_empty())
  }

  name = unicode.trim(typed)
  named = lookup.named_by(name, entries)
  reading = signature.reading_of(typed)
  if not named.is_empty() {
    if reading is :understood(parsed) and not parsed.type.variables().is_empty() {
      return :name_and_variable(named, parsed)
    }

    return :name(named)
  }

  match reading {
    :blank => :empty
    :understood(parsed) => :signature(parsed)
    :mistaken(_) if tokens.is_dotted_name(name) => :wrong_name(name)
    :mistaken(mistake) => :unfinished(mistake)
  }
}

pub fn Contents.named(self) -> List<Entry> {
  if self is :name(named) | :name_and_variable(named, _) { named } else { [] }
}

spec fn Contents.whole_signature(self) -> Signature? {
  if self is :signature(parsed) | :name_and_variable(_, parsed) { parsed } else { none }
}

pub fn Contents.is_mistaken(self) -> Bool { self is :wrong_name(_) | :unfinished(_) }
