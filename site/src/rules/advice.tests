import ./samples { Outer }

fn expect_kept_promises(typed: Str) {
  for suggestion in suggestions(signature.parse(typed), []) {
    expect names_found_by(signature.parse(suggestion.signature).type) == suggestion.finds
  }
}

test "a nearby search finds what it says that it will" (taken: Outer, returned: Outer) {
  expect_kept_promises(taken.write())
  expect_kept_promises("{taken.write()} -> {returned.write()}")
}

test "a nearby search is never too long to be read" {
  expect_kept_promises("T{" a".repeat(each(61..=63))}")
  expect_kept_promises("T{" a".repeat(each(60..=61))} -> _")
  expect suggestions(signature.parse("T{" a".repeat(61)}"), []).size == 1
}
