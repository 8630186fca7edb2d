import ./fits
import ./helpers { entry_called }
import ./library
import ./samples
import ./signature
import ./tokens

fn adapted(typed: Str, name: Str) -> Text? {
  fit = try fits.best(signature.parse(typed).type, entry_called(name))
  definition(name, try fit.shown_arrangement())
}

test "a rotation of three arguments goes the right way round" {
  expect adapted("[a] -> (b -> a -> b) -> b -> b", "List.foldLeft")
    == "wanted xs f x = List.foldLeft f x xs"
}

expect adapted("([a], [b]) -> [(a, b)]", "List.zip") == "wanted (xs, ys) = List.zip xs ys"

expect adapted("Matrix a -> Int -> Int -> Maybe a", "Matrix.at")
  == "wanted matrix n m = Matrix.at (n, m) matrix"

expect adapted("Text -> Text -> Text -> Text", "Text.replace")
  == "wanted text other value3 = Text.replace (text, other) value3"

expect adapted("[Result e a] -> ([a], [e])", "Result.separate")
  == "wanted xs = Pair.swap (Result.separate xs)"

test "added values come after hers, and are named for their types" {
  expect adapted("[a] -> _", "List.map") == "wanted xs f = List.map f xs"
  expect adapted("[a] -> _", "List.foldLeft") == "wanted xs f x = List.foldLeft f x xs"
  expect adapted("Int -> _", "Text.padLeft") is none
  expect adapted("Text -> _", "Text.padLeft") == "wanted text n char = Text.padLeft n char text"
}

// No value is added where the function fits as closely without.
expect adapted("Int -> Int -> _", "Matrix.at") == "wanted n m = Matrix.at (n, m)"

// Reads arguments such as "(xs, f) n", and gives each name the type of its value.
fn argument_types(code: Str, values: [Type]) -> List<Type> {
  names = value_names(values)
  var found = List<Type>(), opened = 0
  for word in tokens.split(code) {
    match word.text {
      "(" => opened = found.size
      ")" => found = found[..opened] + [Type.built(:tuple, found[opened..])]
      "," => {}
      else => found.push(values[names.find(word.text) else panic("{word.text} is no value")])
    }
  }

  found
}

fn names_in(code: Str) -> List<Text> {
  tokens.split(code).map(word => word.text).filter(word => tokens.is_variable_name(word)).sorted()
}

test "the line takes her arguments, and passes each value once as the function needs it" (
  slips: samples.Slips,
) {
  for entry in library.entries {
    parsed = samples.misremembered(entry.type, slips) else continue
    fit = fits.best(parsed.type, entry) else continue
    way = fit.arrangement else continue

    line = definition("M.f", way)
    (opening, closing) = if way.swaps_result { (" = Pair.swap (M.f", ")") } else { (" = M.f", "") }
    (head, some(tail)) = line.cut_text(opening) else panic("there's no call in {line}")
    (some(taken), some(passed)) =
      (head.strip_prefix("wanted"), tail.strip_suffix(closing)) else panic("can't read {line}")
    added = way.values[way.values.size - way.added_count..]
    expect added.all(value => value is :variable(blank) and blank.owner == :blank)
    expect argument_types(taken, way.values) == parsed.type.arguments() + added
    expect argument_types(passed, way.values) == fit.wanted.arguments()
    expect names_in(taken) == names_in(passed) and Set.of(names_in(taken)).size == way.values.size
  }
}
