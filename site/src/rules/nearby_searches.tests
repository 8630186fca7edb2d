import ./samples { Inner, Outer }

fn expect_kept_promises(typed: Str) {
  for nearby in find(signature.parse(typed), []) {
    expect names_found_by(signature.parse(nearby.signature).type) == nearby.finds
  }
}

test "a nearby search finds what it says that it will" (taken: Outer, returned: Outer) {
  expect_kept_promises(taken.write())
  expect_kept_promises("{taken.write()} -> {returned.write()}")
}

test "a nearby search is never too long to be read" {
  expect_kept_promises("T{" a".repeat(each(61..=63))}")
  expect_kept_promises("T{" a".repeat(each(60..=61))} -> _")
  expect find(signature.parse("T{" a".repeat(61)}"), []).size == 1
}

// Each way to write a function's type with one of its pairs the wrong way round.
fn with_a_pair_turned(offered: Type) -> List<Text> {
  names = spelling.library_names(offered, letters: spelling.latin)
  written = spelling.for_typing(offered, names)
  var slips = List<Text>()
  for inner in offered.nested() {
    :built(:tuple, [first, second]) = inner else continue
    pair = spelling.for_typing(inner, names)
    turned = spelling.for_typing(types.tuple([second, first]), names)
    for at in 0..written.size {
      if written[at..].strip_prefix(pair) is some(rest) {
        slips.push("{written[..at]}{turned}{rest}")
      }
    }
  }

  slips
}

test "whichever pair of a function's she turns round, she finds it or is led to it" {
  var dead_ends = List<Text>(), led_count = 0
  for entry in library.entries {
    name = entry.full_name()
    for typed in with_a_pair_turned(entry.type) {
      parsed = signature.parse(typed)
      found = names_found_by(parsed.type)
      if found.has(name) { continue }
      is_led = find(parsed, found).any(nearby => nearby.finds.has(name))
      if is_led { led_count += 1 } else { dead_ends.push(name) }
    }
  }

  expect dead_ends == []
  expect led_count == 12
}

fn turned(inner: Inner) -> Inner {
  if inner is :pair(first, second) { :pair(second, first) } else { inner }
}

// A whole argument or result, with the pairs inside it turned.
fn turned_inside(whole: Outer) -> Outer {
  match whole {
    :plain(_) => whole
    :list(x) => :list(turned(x))
    :maybe(x) => :maybe(turned(x))
    :pair(x, y) => :pair(turned(x), turned(y))
    :triple(x, y, z) => :triple(turned(x), turned(y), turned(z))
    :function(x, y) => :function(turned(x), turned(y))
  }
}

// The last signature that's tried near hers, if that's for its pairs.
fn tried_for_pairs(typed: Str) -> Text? {
  parsed = signature.parse(typed)
  (reason, changed) = try candidates(parsed.type).last()
  if reason != "If the inner pairs are the other way round" { return none }
  spelling.for_typing(changed, spelling.names_as_typed(parsed))
}

fn respelled(typed: Str) -> Text {
  parsed = signature.parse(typed)
  spelling.for_typing(parsed.type, spelling.names_as_typed(parsed))
}

test "all the inner pairs are turned at once, and nothing else is" (taken: Outer, returned: Outer) {
  // A function that's returned is just another argument and a result.
  new_result = if returned is :function(_, _) { returned } else { turned_inside(returned) }
  for (typed, expected) in [
    (returned.write(), new_result.write()),
    (
      "{taken.write()} -> {returned.write()}",
      "{turned_inside(taken).write()} -> {new_result.write()}",
    ),
  ] {
    has_changed = respelled(typed) != respelled(expected)
    if has_changed { expect tried_for_pairs(typed) == respelled(expected) }
    if tried_for_pairs(typed) is some(tried) { expect tried == respelled(expected) }
  }
}

test "an inner pair is turned at any depth" {
  expect tried_for_pairs("[((a, b), Set (c, d))] -> (a, b) -> (a, (b, c, (d, _)))")
    == "[(Set (d, c), (b, a))] -> (a, b) -> (a, (b, c, (_, d)))"
}
