// Help for a signature that may not be quite what she meant.
import ./arrangements
import ./facets
import ./library
import ./search { search }
import ./signature { Signature }
import ./spelling
import ./tokens
import ./types { Type, Variable }
import ./vocabulary

// `searched` is the signature whose results are showing, which is an earlier one or none if `typed`
// can't be read.
pub fn cautions(typed: Str, searched: Signature?) -> List<Text> {
  var found = List<Text>()
  if tokens.has_bracket_against_name(typed) {
    found.push(
      "Square brackets make a list here. A type's parts follow its name, as in List Float."
    )
  }

  query = searched else return found
  for inner in query.type.nested() {
    if caution(inner, query) is some(text) and not found.has(text) { found.push(text) }
  }

  if arrangements.value_count(query.type) > arrangements.max_values {
    found.push(
      "At most {arrangements.max_values} values are rearranged, so some orders weren't tried."
    )
  }

  found
}

fn caution(inner: Type, query: Signature) -> Text? {
  match inner {
    :built(:named(name), _) if vocabulary.find(name) is none =>
      "The library has no type called {name}, so only a variable can stand for it."
    :variable(variable) => {
      name = query.words[variable.number]
      known = try vocabulary.find(capitalized(name))
      "{name} is a variable, since it begins with a small letter. The type is called {known.title}."
    }
    else => none
  }
}

fn capitalized(name: Str) -> Text {
  first = name.first_bytes(1)
  "{first.upper_ascii()}{name[first.size..]}"
}

// `finds` has the functions that the changed signature finds and hers doesn't.
pub data Suggestion { reason: Text, signature: Text, finds: List<Text> }

// No blank that she types can have this number.
const new_blank = Variable { owner: :blank, number: tokens.max_tokens }

pub fn suggestions(query: Signature, already_found: [Text]) -> List<Suggestion> {
  var names = spelling.names_as_typed(query)
  names[new_blank] = "_"
  variations(query.type)
    .map(((reason, changed)) => Suggestion {
      reason,
      signature: spelling.for_typing(changed, names),
      finds: names_found_by(changed).filter(name => not already_found.has(name)),
    })
    .filter(suggestion => not suggestion.finds.is_empty())
    // The change may take it past the limit on length.
    .filter(suggestion => signature.reading_of(suggestion.signature) is :understood(_))
}

fn names_found_by(query: Type) -> List<Text> {
  facets.without_narrower(search(query, library.entries)).map(fit => fit.entry.full_name())
}

fn variations(query: Type) -> List<(Text, Type)> {
  var changes = other_answers(query)

  // Rearranging already reaches a pair that's a whole argument or the whole result.
  turned = types.function(
    query.arguments().map(with_inner_pairs_turned),
    with_inner_pairs_turned(query.returned()),
  )
  if turned != query {
    changes.push(("If the inner pairs are the other way round", turned))
  }

  changes
}

fn with_inner_pairs_turned(whole: Type) -> Type {
  :built(former, parts) = whole else return whole
  :built(former, parts.map(part => match with_inner_pairs_turned(part) {
    :built(:tuple, [first, second]) => types.tuple([second, first])
    other => other
  }))
}

// People mostly know what they have, and forget how the answer comes wrapped.
fn other_answers(query: Type) -> List<(Text, Type)> {
  (arguments, returned) = (query.arguments(), query.returned())
  if arguments.is_empty() {
    return [("If this is what you have", types.function([query], :variable(new_blank)))]
  }

  if returned is :built(:named("Maybe"), [inner]) {
    return [("If there's always an answer", types.function(arguments, inner))]
  }

  [
    ("If there may be no answer", types.function(arguments, :built(:named("Maybe"), [returned]))),
    ("If the answer is random", types.function(arguments, :built(:named("Random"), [returned]))),
  ]
}
