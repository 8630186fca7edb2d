// Compares the search with plain versions that share none of its unifying, rearranging or ranking.
import ./fits { Fit, Group }
import ./library
import ./plain
import ./samples { Arguments, Inner, Outer }
import ./search { search }
import ./signature
import ./spelling
import ./types { Type, Variable }

// Whether `pattern` turns into `target` when only the pattern's variables are replaced.
fn covers(pattern: Type, target: Type) -> Bool {
  var chosen = Map<Variable, Type>()
  var pending: List<(Type, Type)> = [(pattern, target)]
  while pending.pop() is some(pair) {
    match pair {
      (:variable(variable), value) => if chosen.get_or_insert(variable, value) != value {
        return false
      }
      (:built(former, parts), :built(other, others))
          if former == other and parts.size == others.size => {
        for at, part in parts { pending.push((part, others[at])) }
      }
      else => return false
    }
  }

  true
}

fn plain_group(her_type: Type, offered: Type) -> Group? {
  if not covers(offered, her_type) { return none }
  if covers(her_type, offered) { :exact } else { :general }
}

fn names(her_type: Type, groups: [Group]) -> List<Text> {
  search(her_type, library.entries)
    .filter(fit => groups.has(fit.group()))
    .map(fit => fit.entry.full_name())
    .sorted()
}

// The same functions are found, in the same order, and each by one of its closest fits.
fn expect_agreement(her_type: Type) {
  found = search(her_type, library.entries)
  expected = plain.search(her_type, library.entries)
  expect found.map(fit => fit.entry.full_name()) == expected.map(each => each.entry.full_name())
  for at, fit in found { expect_among(fit, expected[at].closest) }

  // Without blanks, the first two groups can be told with no unification at all.
  if her_type.variables().any(variable => variable.owner == :blank) { return }
  for group in [Group.exact, Group.general] {
    expect found.filter(fit => fit.group() == group).map(fit => fit.entry.full_name()).sorted()
      == library.entries
        .filter(entry => plain_group(her_type, entry.type) == group)
        .map(entry => entry.full_name())
        .sorted()
  }
}

fn expect_among(fit: Fit, closest: [plain.Match]) {
  expect closest.has(plain.Match {
    wanted: fit.wanted,
    adjustments: fit.adjustments,
    rank: fit.rank(),
  })

  // She can check the match by hand, from just the replacements that she's shown.
  shown = Map.of(fit.shown_replacements(), each => (each.variable, each.value))
  expect shown.size == fit.shown_replacements().size
  expect plain.filled(fit.wanted, shown) == plain.filled(fit.entry.type, shown)
}

// An entry's type as it would be if she copied it from the page.
fn retyped(offered: Type) -> Type {
  signature.parse(spelling.text(offered, spelling.library_names(offered))).type
}

test "the results for one argument are the plain version's" (taken: Outer, returned: Outer) {
  expect_agreement(signature.parse("{taken.write()} -> {returned.write()}").type)
}

test "the results for several arguments are the plain version's" (
  taken: Arguments,
  returned: Inner,
) {
  parts = (taken + [returned]).map(part => Outer.plain(part).write())
  expect_agreement(signature.parse(parts.join(" -> ")).type)
}

// These find so much that nearly every way for two results to tie turns up.
test "the results for loose signatures are the plain version's" {
  typed = each(
    "_",
    "a -> b",
    "_ -> _",
    "[a] -> _",
    "(Float, Float) -> _",
    "Int -> Int -> _",
    "_ -> _ -> _",
    "[_] -> Int -> _",
    "[a] -> _ -> (_ -> _) -> _",
    "(a, b, c) -> d",
    "(_, _) -> (_ -> _) -> (_, _)",
    "Map _ _ -> (_, Int) -> _",
    "_ -> (Float, a)",
    "a -> b -> (b -> c) -> (a -> d) -> (c, d)",
  )
  expect_agreement(signature.parse(typed).type)
}

test "every function is an exact match for its own type" {
  for entry in library.entries {
    expect names(retyped(entry.type), [:exact]).has(entry.full_name())
    expect_agreement(retyped(entry.type))
  }
}

test "each function fits a type that's near its own just as in the plain version" (
  slips: samples.Slips,
) {
  for entry in library.entries {
    parsed = samples.misremembered(entry.type, slips) else continue
    fit = fits.best(parsed.type, entry)
    expected = plain.search(parsed.type, [entry])
    expect (fit is none) == expected.is_empty()
    if fit is some(closest) { expect_among(closest, expected[0].closest) }
  }
}

test "every function is found with its arguments reversed, or all in one tuple" {
  for entry in library.entries {
    own = retyped(entry.type)
    if own.arguments().is_empty() { continue }
    backward = own.arguments().reversed()
    for arguments in [backward, [types.tuple(backward)]] {
      fit = fits.best(types.function(arguments, own.returned()), entry)
      expect fit?.group() is some(:exact | :general | :rearranged)
    }
  }
}

test "the order of her arguments doesn't change what's found" (
  first: Inner,
  second: Inner,
  returned: Inner,
) {
  (x, y, r) =
    (Outer.plain(first).write(), Outer.plain(second).write(), Outer.plain(returned).write())
  expect names(signature.parse("{x} -> {y} -> {r}").type, Group.all)
    == names(signature.parse("{y} -> {x} -> {r}").type, Group.all)
}

// Each way to put the arguments in a row.
fn shuffles(arguments: [Type]) -> List<List<Type>> {
  [first, ..] = arguments else return [[]]
  shuffles(arguments[1..])
    .flat_map(rest => List.filled_by(rest.size + 1, at => rest[..at] + [first] + rest[at..]))
}

// Whatever the order of its arguments, each function is found, or only as narrower, or not at all.
fn expect_found_in_any_order(her_type: Type, entry: library.Entry) {
  outcomes = shuffles(entry.type.arguments()).map(arguments => {
    shuffled = library.Entry { ..entry, type: types.function(arguments, entry.type.returned()) }
    fits.best(her_type, shuffled).map(fit => fit.group() == :narrower)
  })

  expect outcomes.all(outcome => outcome == outcomes[0])
}

test "with a blank result, the order of a function's arguments doesn't matter" (
  first: Outer,
  others: Arguments,
) {
  parts = [first.write()] + others[..min(others.size, 2)].map(part => Outer.plain(part).write())
  her_type = signature.parse("{parts.join(" -> ")} -> _").type
  for entry in library.entries { expect_found_in_any_order(her_type, entry) }
}

test "with a blank result and some of a function's own arguments, their order doesn't matter" (
  slips: samples.Slips,
) {
  for entry in library.entries {
    parsed = samples.misremembered(entry.type, slips + [:forget_result]) else continue
    expect_found_in_any_order(parsed.type, entry)
  }
}

test "renaming changes neither the results nor their order" (taken: Outer, returned: Outer) {
  usual = signature.parse("{taken.write()} -> {returned.write()}")
  odd: List<Text> = ["β", "a", "int"]
  renamed = signature.parse("{taken.write(letters: odd)} -> {returned.write(letters: odd)}")
  expect search(usual.type, library.entries) == search(renamed.type, library.entries)
}
