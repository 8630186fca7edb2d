// Finds signatures that are close to hers, and find something that hers doesn't.
import ./facets
import ./library
import ./search { search }
import ./signature { Signature, reading_of }
import ./spelling
import ./types { Type, Variable }

// `finds` has the functions that the changed signature finds and hers doesn't.
pub data NearbySearch { reason: Text, signature: Text, finds: List<Text> }

// The blank that's put after a type with no arrow.
fn new_blank(her_type: Type) -> Variable {
  Variable { owner: :blank, number: her_type.next_number() }
}

pub fn find(signature: Signature, already_found: [Text]) -> List<NearbySearch> {
  var names = spelling.names_as_typed(signature)
  names[new_blank(signature.type)] = "_"
  candidates(signature.type)
    .map(((reason, changed)) => NearbySearch {
      reason,
      signature: spelling.for_typing(changed, names),
      finds: names_found_by(changed).filter(name => not already_found.has(name)),
    })
    .filter(nearby => not nearby.finds.is_empty())
    // The change may take it past the limit on length.
    .filter(nearby => reading_of(nearby.signature) is :understood(_))
}

fn names_found_by(her_type: Type) -> List<Text> {
  facets.without_narrower(search(her_type, library.entries)).map(fit => fit.entry.full_name())
}

// Each nearby search that may be worth offering, with its reason.
fn candidates(her_type: Type) -> List<(Text, Type)> {
  var changes = other_answers(her_type)

  // Rearranging already reaches a pair that's a whole argument or the whole result.
  turned = types.function(
    her_type.arguments().map(with_inner_pairs_turned),
    with_inner_pairs_turned(her_type.returned()),
  )
  if turned != her_type {
    changes.push(("If the inner pairs are the other way round", turned))
  }

  changes
}

fn with_inner_pairs_turned(whole: Type) -> Type {
  :built(former, parts) = whole else return whole
  :built(former, parts.map(part => match with_inner_pairs_turned(part) {
    :built(:tuple, [first, second]) => types.tuple([second, first])
    other => other
  }))
}

// People mostly know what they have, and forget how the answer comes wrapped.
fn other_answers(her_type: Type) -> List<(Text, Type)> {
  (arguments, returned) = (her_type.arguments(), her_type.returned())
  if arguments.is_empty() {
    return [
      ("If this is what you have", types.function([her_type], :variable(new_blank(her_type)))),
    ]
  }

  if returned is :built(:named("Maybe"), [inner]) {
    return [("If there's always an answer", types.function(arguments, inner))]
  }

  [
    ("If there may be no answer", types.function(arguments, :built(:named("Maybe"), [returned]))),
    ("If the answer is random", types.function(arguments, :built(:named("Random"), [returned]))),
  ]
}
