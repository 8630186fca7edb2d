import ./fits
import ./library
import ./samples
import ./signature
import ./tokens

fn adapted(typed: Str, name: Str) -> Text? {
  fit = try fits.best(signature.parse(typed).type, try library.find(name))
  definition(name, try fit.arrangement)
}

test "a rotation of three arguments goes the right way round" {
  expect adapted("[a] -> (b -> a -> b) -> b -> b", "List.foldLeft")
    == "wanted xs f x = List.foldLeft f x xs"
}

expect adapted("([a], [b]) -> [(a, b)]", "List.zip") == "wanted (xs, ys) = List.zip xs ys"

expect adapted("Matrix a -> Int -> Int -> Maybe a", "Matrix.at")
  == "wanted matrix n m = Matrix.at (n, m) matrix"

expect adapted("Text -> Text -> Text -> Text", "Text.replace")
  == "wanted text other value3 = Text.replace (text, other) value3"

expect adapted("[Result e a] -> ([a], [e])", "Result.separate")
  == "wanted xs = Pair.swap (Result.separate xs)"

// Reads arguments such as "(xs, f) n", and gives each name the type of its value.
fn argument_types(code: Str, values: [Type]) -> List<Type> {
  names = value_names(values)
  var found = List<Type>(), opened = 0
  for word in tokens.split(code) {
    match word.text {
      "(" => opened = found.size
      ")" => found = found[..opened] + [Type.built(:tuple, found[opened..])]
      "," => {}
      else => found.push(values[names.find(word.text) else panic("{word.text} is no value")])
    }
  }

  found
}

fn names_in(code: Str) -> List<Text> {
  tokens.split(code).map(word => word.text).filter(word => tokens.is_variable_name(word)).sorted()
}

test "the line takes her arguments, and passes each value once as the function needs it" (
  slips: samples.Slips,
) {
  for entry in library.entries {
    typed = samples.misremembered(entry.type, slips)
    if tokens.split(typed).size > tokens.max_tokens { continue }  // The page refuses these.
    query = signature.parse(typed).type
    fit = fits.best(query, entry) else continue
    way = fit.arrangement else continue

    line = definition("M.f", way)
    (opening, closing) = if way.swaps_result { (" = Pair.swap (M.f", ")") } else { (" = M.f", "") }
    (head, some(tail)) = line.cut_text(opening) else panic("there's no call in {line}")
    (some(taken), some(passed)) =
      (head.strip_prefix("wanted"), tail.strip_suffix(closing)) else panic("can't read {line}")
    expect argument_types(taken, way.values) == query.arguments()
    expect argument_types(passed, way.values) == fit.wanted.arguments()
    expect names_in(taken) == names_in(passed) and Set.of(names_in(taken)).size == way.values.size
  }
}
