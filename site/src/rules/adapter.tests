import ./fits
import ./library
import ./signature

fn adapted(typed: Str, name: Str) -> Text? {
  fit = try fits.best(signature.parse(typed).type, try library.find(name))
  definition(name, try fit.arrangement)
}

test "a rotation of three arguments goes the right way round" {
  expect adapted("[a] -> (b -> a -> b) -> b -> b", "List.foldLeft")
    == "wanted xs f x = List.foldLeft f x xs"
}

expect adapted("([a], [b]) -> [(a, b)]", "List.zip") == "wanted (xs, ys) = List.zip xs ys"

expect adapted("Matrix a -> Int -> Int -> Maybe a", "Matrix.at")
  == "wanted matrix n m = Matrix.at (n, m) matrix"

expect adapted("Text -> Text -> Text -> Text", "Text.replace")
  == "wanted text other value3 = Text.replace (text, other) value3"

expect adapted("[Result e a] -> ([a], [e])", "Result.separate")
  == "wanted xs = Pair.swap (Result.separate xs)"
