import ./plain
import ./samples { Arguments, Inner, Outer }
import ./search { search }
import ./signature
import ./steps

fn expect_plain_start(her_type: Type, entry: Entry) {
  start = choose(her_type, entry)
  found = search(her_type, [entry]).first()
  expect start.group == found?.group()
  expect (steps.replay(start.wanted, entry.type).last()?.move is some(:stop(_))) == (found is none)
  expect start.arrangement?.wanted()
    == if start.wanted == her_type { none } else { some(start.wanted) }
  if found is some(fit) {
    expect start.wanted == fit.wanted and not start.is_miscounted
    return
  }

  nearest = plain.nearest_misses(her_type, entry.type)
  expect start.is_miscounted == nearest.is_empty()
  expect if nearest.is_empty() { start.wanted == her_type } else { nearest.has(start.wanted) }
}

test "every function's steps start as in the plain version" (
  taken: Arguments,
  returned: Inner,
  is_open: Bool,
  first: u8,
) {
  parts = (taken + [if is_open { Inner.leaf(:blank) } else { returned }]).map(
    part => Outer.plain(part).write()
  )
  her_type = signature.parse(parts.join(" -> ")).type

  // A tenth of the library for each signature keeps this quick.
  for at in Int(first) % 10..library.entries.size by 10 {
    expect_plain_start(her_type, library.entries[at])
  }
}

test "each function's steps start as in the plain version, for a type that's near its own" (
  slips: samples.Slips,
  first: u8,
) {
  for at in Int(first) % 5..library.entries.size by 5 {
    entry = library.entries[at]
    parsed = samples.misremembered(entry.type, slips) else continue
    expect_plain_start(parsed.type, entry)
  }
}

test "a wrong result gets the blame, however she hands over the right arguments" {
  wrong = types.named("Wrong")
  for entry in library.entries {
    // With variables, an argument can fit by itself in the wrong place.
    if not entry.type.variables().is_empty() or entry.type.arguments().is_empty() { continue }
    backward = entry.type.arguments().reversed()
    for arguments in [entry.type.arguments(), backward, [types.tuple(backward)]] {
      start = choose(types.function(arguments, wrong), entry)
      expect unify(start.wanted, entry.type).conflict == some(:clash(wrong, entry.type.returned()))
    }
  }
}
