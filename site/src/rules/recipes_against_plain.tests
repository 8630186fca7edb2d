// Compares the recipes with the plain version's, and checks each line of code as a compiler would.
import ./adapter
import ./helpers { recipes_for }
import ./library { Entry }
import ./plain
import ./recipe { Recipe }
import ./samples { Outer }
import ./signature { Signature }
import ./spelling
import ./types { Type }

fn expect_agreement(parsed: Signature, entries: [Entry]) {
  found = recipes_for(parsed.type, entries)
  expect found.map(recipe => plain.Recipe {
    outer: recipe.outer.full_name(),
    inner: recipe.inner.full_name(),
    place: recipe.call.before.size,
    order: recipe.call.before + recipe.call.inside + recipe.call.after,
    rank: recipe.rank(),
  }) == plain.recipes(parsed.type, entries)

  for recipe in found { expect_her_type(parsed, recipe) }
}

// Works from just what's on the card: the line, the two types, the replacements and what's passed.
fn expect_her_type(parsed: Signature, recipe: Recipe) {
  shown = Map.of(recipe.shown_replacements, each => (each.variable, each.value))
  expect shown.size == recipe.shown_replacements.size
    and shown.keys().all(each => each.owner != :person)
  expect shown.values().all(value => value.variables().all(each => not shown.has(each)))
  names = spelling.names_for_recipe(parsed, recipe)
  expect Set.of(names.values()).size == names.size and shown.keys().all(each => names.has(each))
  expect not recipe.outer.type.variables().any(each => recipe.inner_type().variables().has(each))

  line = adapter.recipe_definition(recipe)
  (head, some(body)) = line.cut_text(" = ") else panic("{line} defines nothing")
  var unused = Map<Text, Type>(), her_result = plain.filled(parsed.type, shown)
  for name in head.words().list()[1..] {
    :built(:function, [argument, rest]) = copy her_result else panic("{line} takes too much")
    expect not unused.has(name)
    unused[name] = argument
    her_result = rest
  }

  words = body.replace("(", "( ").replace(")", " )").words().list().map(word => "{word}")
  expect words[0] == recipe.outer.full_name()
  var calling: List<Type> = [plain.filled(recipe.outer.type, shown)]
  for at in 1..words.size {
    if words[at] == "(" { continue }
    if words[at] == recipe.inner.full_name() {
      calling.push(plain.filled(recipe.inner_type(), shown))
      if words[at - 1] == "(" { continue }
    }

    given = unused.swap_remove(words[at]) else {
      expect calling.size == 2 and calling[1] == recipe.passed
      calling.remove(1)
    }

    :built(:function, [taken, rest]) =
      calling.remove(calling.size - 1) else panic("{line} gives too much")
    expect given == taken
    calling.push(rest)
  }

  expect unused.is_empty() and calling == [her_result]
}

// These find so much that nearly every way for two recipes, or two calls, to tie turns up.
test "the recipes for loose signatures are the plain version's" {
  typed = each(
    "[Paper] -> [Text]",
    "[_] -> [_]",
    "a -> [_]",
    "(_, _) -> (_, _)",
    "[Float] -> Float",
    "Int -> [Float] -> [Float]",
    "[a] -> a",
    "[a] -> [a] -> [_]",
    "Int -> Int -> Text",
    "(_ -> _) -> [_] -> Maybe _",
    "Map k _ -> Map k _ -> Map k _",
    "Float -> [_] -> Int -> [Float]",
    "Int -> Int -> Text -> Char -> Text",
  )
  expect_agreement(signature.parse(typed), library.entries)
}

// A function that suits the outer one's place, and the type that the two have together.
fn partner(outer: Entry, place: u8, start: u8) -> (Entry, Type)? {
  count = outer.type.arguments().size
  if count == 0 { return none }
  for offset in 0..library.entries.size {
    inner = library.entries[(Int(start) + offset) % library.entries.size]
    if plain.joined(outer.type, Int(place) % count, inner.type) is some(together) {
      return (inner, together)
    }
  }

  none
}

// Random signatures seldom have a recipe of several arguments, so these start from one. Each run
// takes a tenth of the library as the outer function, to keep it quick.
test "a type that's near that of two functions has the plain version's recipes" (
  first: u8,
  place: u8,
  start: u8,
  slips: samples.Slips,
) {
  for at in Int(first) % 10..library.entries.size by 10 {
    outer = library.entries[at]
    (inner, together) = partner(outer, place, start) else continue
    entries = library.entries.filter(entry => entry == outer or entry == inner)
    for count in 0..=slips.size {
      parsed = samples.misremembered(together, slips[..count]) else continue
      expect_agreement(parsed, entries)
    }
  }
}

test "renaming changes neither the recipes nor their order" (taken: Outer, returned: Outer) {
  odd: List<Text> = ["β", "a", "int"]
  usual = signature.parse("{taken.write()} -> {returned.write()}")
  renamed = signature.parse("{taken.write(letters: odd)} -> {returned.write(letters: odd)}")
  found = recipes_for(renamed.type)
  expect found == recipes_for(usual.type)
  for recipe in found { expect_her_type(renamed, recipe) }
}
