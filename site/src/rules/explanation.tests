import ./plain
import ./samples { Inner, Outer }
import ./search { search }
import ./signature
import ./stages
import ./tokens

fn expect_plain_explanation(query: Type, entry: Entry) {
  told = explain(query, entry)
  found = search(query, [entry]).first()
  expect told.group == found?.group()
  expect (stages.replay(told.wanted, entry.type).last()?.move is some(:stop(_))) == (found is none)
  expect told.arrangement?.wanted() == if told.wanted == query { none } else { some(told.wanted) }
  if found is some(fit) {
    expect told.wanted == fit.wanted and not told.is_miscounted
    return
  }

  nearest = plain.nearest_misses(query, entry.type)
  expect told.is_miscounted == nearest.is_empty()
  expect if nearest.is_empty() { told.wanted == query } else { nearest.has(told.wanted) }
}

// Five is one more than is ever rearranged.
type Arguments = List<Inner> where it.size <= 5

test "every function is explained as in the plain version" (
  taken: Arguments,
  returned: Inner,
  is_open: Bool,
  first: u8,
) {
  parts = (taken + [if is_open { Inner.leaf(:blank) } else { returned }]).map(
    part => Outer.plain(part).write()
  )
  query = signature.parse(parts.join(" -> ")).type

  // A tenth of the library for each signature keeps this quick.
  for at in Int(first) % 10..library.entries.size by 10 {
    expect_plain_explanation(query, library.entries[at])
  }
}

test "each function is explained as in the plain version, for a type that's near its own" (
  slips: samples.Slips,
  first: u8,
) {
  for at in Int(first) % 5..library.entries.size by 5 {
    entry = library.entries[at]
    typed = samples.misremembered(entry.type, slips)
    if tokens.split(typed).size > tokens.max_tokens { continue }  // The page refuses these.
    expect_plain_explanation(signature.parse(typed).type, entry)
  }
}

test "a wrong result gets the blame, however she hands over the right arguments" {
  wrong = types.named("Wrong")
  for entry in library.entries {
    // With variables, an argument can fit by itself in the wrong place.
    if not entry.type.variables().is_empty() or entry.type.arguments().is_empty() { continue }
    backward = entry.type.arguments().reversed()
    for arguments in [entry.type.arguments(), backward, [types.tuple(backward)]] {
      told = explain(types.function(arguments, wrong), entry)
      expect unify(told.wanted, entry.type).conflict == some(:clash(wrong, entry.type.returned()))
    }
  }
}
