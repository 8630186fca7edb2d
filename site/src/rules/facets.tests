import ./recipe_search
import ./signature

test "every choice can be ticked and unticked through the address, whatever else is" (
  picks: List<u8>,
) {
  var address = "", expected = Set<Choice>()
  for choice in picks.map(pick => choices[Int(pick) % choices.size]) + choices {
    address = from_words(address).words_after_toggling(choice)
    if expected.has(choice) { expected.swap_remove(choice) } else { expected.add(choice) }
    expect Set.of(from_words(address).ticked) == expected
  }
}

test "a count is what she'd see if that were its facet's only tick" (picks: List<u8>) {
  // This finds something for every choice.
  found = search.search(signature.parse("_ -> a -> _").type, library.entries)
    + search.search(signature.parse("_ -> ([Text], [Float])").type, library.entries)
  recipes = recipe_search.find(signature.parse("[Paper] -> [Text]").type, library.entries, [])
  filters = Filters { ticked: picks.map(pick => choices[Int(pick) % choices.size]) }
  for facet in Facet.all {
    options = filters.options(facet, found, recipes)
    expect options.size == if facet == :module { 16 } else { 7 }
    others = filters.ticked.filter(choice => choice.facet() != facet)
    for option in options {
      alone = Filters { ticked: others + [option.choice] }
      expect option.count == alone.keep(found).size + alone.keep_recipes(recipes).size
      expect option.is_ticked == filters.ticked.has(option.choice)
    }
  }
}
