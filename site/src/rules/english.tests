fn said(text: Str) -> Text { reading(signature.parse(text)) }

expect said("[(a, b)] -> ([a], [b])")
  == "Takes a list of pairs of a and b. Returns a pair of a list of a and a list of b."

expect said("(a -> b -> c) -> Int -> Maybe c")
  == "Takes a function from a and b to c, then a whole number. Returns maybe c."

expect said("Map Text [Date] -> Result Text _")
  == "Takes a map from texts to lists of dates. Returns anything, or a text as an error."

expect said("(Int, Bool, Gene x) -> ()")
  == "Takes a triple of a whole number, a truth value and Gene x. Returns nothing."

expect said("Float") == "Takes nothing, and is just a real number."
