// Warns of likely slips in a signature.
import ./arrangements
import ./signature { Signature }
import ./tokens
import ./types { Type }
import ./vocabulary

// `searched` is the signature whose results are showing, which is an earlier one or none if `typed`
// can't be read.
pub fn about(typed: Str, searched: Signature?) -> List<Text> {
  var found = List<Text>()
  if tokens.has_bracket_against_name(typed) {
    found.push(
      "Square brackets make a list here. A type's parts follow its name, as in List Float."
    )
  }

  signature = searched else return found
  for inner in signature.type.nested() {
    if caution(inner, signature) is some(text) and not found.has(text) { found.push(text) }
  }

  if arrangements.value_count(signature.type) > arrangements.max_values {
    found.push(
      "At most {arrangements.max_values} values are rearranged, so some orders weren't tried."
    )
  }

  found
}

fn caution(inner: Type, signature: Signature) -> Text? {
  match inner {
    :built(:named(name), _) if vocabulary.find(name) is none =>
      "The library has no type called {name}, so only a variable can stand for it."
    :variable(variable) => {
      name = signature.words[variable.number]
      known = try vocabulary.find(capitalized(name))
      "{name} is a variable, since it begins with a small letter. The type is called {known.title}."
    }
    else => none
  }
}

fn capitalized(name: Str) -> Text {
  first = name.first_bytes(1)
  "{first.upper_ascii()}{name[first.size..]}"
}
