import test_tabs { css, open_tab }
import ./rules/library
import ./rules/plain
import ./rules/samples
import ./rules/signature
import ./page_tests/helpers { field, single_names, table_search }

with test_tabs

test "the first screen has a result in each group" {
  tab = open_tab("/")
  expect tab.texts(css("hgroup h2")) == ["Exact 1", "More general 1", "Rearranged 1"]
  expect tab.texts(css("article h3")) == ["Plot.barAxes", "List.unzip", "Stats.scoresAndLabels"]
  expect tab.texts(css(".group-general .offered")) == ["[(α, β)] → ([α], [β])"]
  expect tab.texts(css(".group-general .replacements li")) == ["α = Text", "β = Float"]
  expect tab.texts(css(".group-rearranged .adjustment"))
    == ["Variables filled in", "Result swapped"]
}

test "renaming changes only the names in the replacements" {
  tab = open_tab("/")
  tab.type(field, "[a] -> [b] -> [(a, b)]")
  before = tab.texts(css("article h3"))
  expect before[..2] == ["List.zip", "List.cross"]
  tab.type(field, "[gene] -> [a] -> [(gene, a)]")
  expect tab.texts(css("article h3")) == before
  expect tab.texts(css(".replacements li"))[..2] == ["α = gene", "β = a"]
}

test "a card shows every replacement, for the function's variables, hers and her blanks" {
  tab = open_tab("/?narrower=true")
  tab.type(field, "[(a, b, Int)] -> ([a], [b], [Int])")
  expect tab.texts(css("hgroup h2")) == ["More general 1"]
  expect tab.texts(css("article h3")) == ["List.unzip3"]
  expect tab.texts(css(".replacements li")) == ["α = a", "β = b", "γ = Int"]

  tab.type(field, "[(Text, b, Int)] -> (_, [Bool], _)")
  expect tab.texts(css("hgroup h2")) == ["Narrower 1"]
  expect tab.texts(css(".replacements li"))
    == ["α = Text", "β = Bool", "γ = Int", "b = Bool", "_1 = [Text]", "_2 = [Int]"]
}

test "a long list is drawn whole, in the plain version's groups and order" {
  typed = "[a] -> _ -> _"
  expected = plain.search(signature.parse(typed).type, library.entries)
  tab = open_tab("/?narrower=true")
  tab.type(field, typed)
  expect tab.texts(css("article h3")) == expected.map(each => each.entry.full_name())

  counts = List.filled_by(4, group => expected.count(each => each.closest[0].rank.0 == group))
  expect tab.texts(css("hgroup h2")) == [
    "Exact {counts[0]}",
    "More general {counts[1]}",
    "Rearranged {counts[2]}",
    "Narrower {counts[3]}",
  ]
}

test "the signature is read back in words, or its mistake is marked" {
  tab = open_tab("/")
  tab.type(field, "[Paper] -> Int")
  expect tab.texts(css("#reading")) == ["Takes a list of papers. Returns a whole number."]
  tab.type(field, "[Paper] => Int")
  expect tab.texts(css("#reading mark")) == ["=>"]
  expect tab.is_visible(fat_arrow_advice)
}

const fat_arrow_advice =
  "An arrow is written ->. There are no type classes, so leave out a part like “Ord a =>”."

test "a type class is refused, and she's told to leave it out" {
  tab = open_tab("/")
  tab.type(field, each("Ord a => [a] -> [a]", "Int => Int"))
  expect tab.texts(css("#reading mark")) == ["=>"] and tab.is_visible(fat_arrow_advice)
}

test "an example is a search that Back undoes and a reload keeps" {
  tab = open_tab("/")
  tab.type(field, "Int -> Bool")
  tab.click("a list of pairs to a pair of lists")
  tab.reload()
  expect tab.texts(css(".group-exact h3")) == ["List.unzip"]
  tab.back()
  expect tab.value(field) == "Int -> Bool"
}

test "every example finds something" {
  tab = open_tab("/")
  for label in tab.texts(css(".example")) {
    tab.click(label)
    expect tab.count(css("article")) > 0 and tab.count(css("#reading mark")) == 0
  }
}

test "clearing the field leaves it empty and focused" {
  tab = open_tab("/")
  tab.click("Clear the signature")
  expect tab.value(field) == "" and tab.is_focused(field)
  expect tab.count(css("article")) == 0
}

test "facets count and narrow the results" {
  tab = open_tab("/")
  tab.type(field, "Int -> [Float] -> [Float]")
  expect tab.texts(css(single_names)) == [
    "List.take", "List.drop", "Stats.movingAverage", "Pair.second", "Function.always", "Pair.first",
  ]
  expect tab.texts(css("#by-module label"))
    == ["List 17", "Pair 4", "Maybe 1", "Result 1", "Function 1", "Number 3", "Stats 5", "Random 1"]
  expect tab.texts(css("#by-adjustment label")) == [
    "Variables filled in 5",
    "Arguments reordered 3",
    "Tuple packed or opened 2",
    "Two functions 17",
  ]

  tab.click("Arguments reordered 3")
  expect tab.texts(css("#by-module label"))
    == ["List 0", "Pair 1", "Maybe 0", "Result 0", "Function 1", "Number 0", "Stats 1", "Random 0"]
  tab.click("Pair 1")
  tab.click("Stats 1")
  tab.reload()
  expect tab.texts(css(single_names)) == ["Stats.movingAverage", "Pair.first"]
  expect tab.texts(css("hgroup h2")) == ["Rearranged 2"]
  expect tab.texts(css("#by-adjustment label")) == [
    "Variables filled in 2",
    "Arguments reordered 2",
    "Tuple packed or opened 2",
    "Two functions 6",
  ]
  expect tab.texts(css(".facets p")) == ["6 of 235 functions fit, and the filters hide 4"]

  tab.click("Pair 1")
  expect tab.texts(css(single_names)) == ["Stats.movingAverage"]
}

test "a tick that's left from another search is plain to see, and can be cleared" {
  tab = open_tab("/")
  tab.click("None 1")
  expect tab.texts(css(single_names)) == ["Plot.barAxes"]
  tab.type(field, "[Int] -> Bool")
  expect tab.is_checked("None 0") and tab.is_visible("The filters hide everything that fits.")
  tab.click("Clear the filters")
  expect tab.texts(css(single_names)) == ["List.isEmpty"]
  expect tab.texts(css(".facets p")) == ["1 of 235 functions fits"]
}

test "an address with a filter that doesn't exist hides nothing" {
  tab = open_tab("/?only=Nonsense")
  expect tab.count(css("article")) == 3
}

test "narrower functions show only when she asks" {
  tab = open_tab("/")
  tab.click("a list of pairs to a pair of lists")
  expect tab.texts(css("hgroup h2")) == ["Exact 1"]
  expect tab.texts(css("p.narrower"))[0].starts_with("2 functions fit only if")
  tab.click("Show narrower functions")
  expect tab.texts(css("hgroup h2")) == ["Exact 1", "Narrower 2"]
  expect tab.texts(css(".group-narrower .replacements li"))[..2] == ["a = Text", "b = Float"]
  tab.click("Hide narrower functions")
  expect tab.texts(css("hgroup h2")) == ["Exact 1"]
}

test "the wires and the line of code send each value to its place" {
  tab = open_tab("/")
  tab.click("one cell of a matrix")
  expect tab.texts(css("article h3")) == ["Matrix.at"]
  expect tab.texts(css(".box")) == ["Matrix a", "Int", "Int", "Int", "Int", "Matrix a"]
  expect tab.texts(css(".boxes:last-child .tuple .box")) == ["Int", "Int"]
  expect tab.attribute(css("figure path:nth-child(1)"), "d") == "M 50 0 C 50 28, 250 12, 250 40"
  expect tab.attribute(css("figure path:nth-child(2)"), "d") == "M 150 0 C 150 28, 50 12, 50 40"
  tab.click("Copy the call of Matrix.at")
  expect tab.copied() == "wanted matrix n m = Matrix.at (n, m) matrix"
  expect tab.is_visible("Copied.")
}

test "a swapped result is drawn from what's returned to what she wants" {
  tab = open_tab("/")
  expect tab.texts(css("figure .eyebrow")) == ["It returns", "You want"]
  expect tab.texts(css(".box")) == ["[Float]", "[Text]", "[Text]", "[Float]"]
}

test "Back closes the steps, and Forward doesn't open them again" {
  tab = open_tab("/")
  tab.click("smooth a series")
  if each(true, false) {
    tab.click("Show the steps for List.take")
    expect tab.is_visible("List.take fits, and is more general")
  } else {
    tab.type(css("#why-not"), "Stats.mean")
    tab.press("enter")
    expect tab.is_visible("Stats.mean doesn't fit")
  }

  tab.back()
  expect tab.count(css("dialog")) == 0
  expect tab.value(field) == "[(Text, Float)] -> ([Text], [Float])"
  expect tab.texts(css("article h3")) == ["Plot.barAxes", "List.unzip", "Stats.scoresAndLabels"]
  tab.forward()
  expect tab.count(css("dialog")) == 0
  expect tab.value(field) == "Int -> [Float] -> [Float]"
}

test "a search that finds nothing leads to one that does" {
  tab = open_tab("/")
  tab.type(field, "[item] -> item")
  expect tab.is_visible("Nothing in the library fits this type.")
  expect tab.texts(css("#nearby span")) == [
    "If there may be no answer: List.first, List.last, Stats.mode",
    "If the answer is random: Random.pick",
  ]

  tab.click(css("#nearby code", text: "[item] -> Maybe item"))
  expect tab.texts(css(single_names)) == ["List.first", "List.last", "Stats.mode"]

  tab.type(field, "[Float] -> Maybe Float")
  expect tab.texts(css("#nearby span"))
    == ["If there's always an answer: Stats.sum, Stats.mean, Stats.median and 1 more"]
}

const other_way_round = "If the inner pairs are the other way round"

test "a pair that's the other way round leads to the function that takes it" {
  tab = open_tab("/")
  tab.type(field, "[(Float, Text)] -> Chart")
  expect tab.texts(css(".nothing")) == ["Nothing in the library fits this type."]
  expect tab.texts(css("#nearby a > *"))
    == ["[(Text, Float)] -> Chart", "{other_way_round}: Plot.bars"]
  tab.click(css("#nearby a"))
  expect tab.texts(css(".group-exact h3")) == ["Plot.bars"]
}

test "inner pairs are turned wherever they are, and her variables keep their names" {
  (typed, turned, finds) = each(
    ("[item] -> Maybe ([item], item)", "[item] -> Maybe (item, [item])", "List.uncons"),
    ("(s -> Maybe (s, x)) -> s -> [x]", "(s -> Maybe (x, s)) -> s -> [x]", "List.unfold"),
    (
      "[(Float, group)] -> Map group Float",
      "[(group, Float)] -> Map group Float",
      "Stats.meanByGroup, Map.fromList",
    ),
    ("[a] -> [(a, Int)]", "[a] -> [(Int, a)]", "List.numbered"),
  )
  tab = open_tab("/?q={typed}")
  expect tab.texts(css("#nearby a > *")) == [turned, "{other_way_round}: {finds}"]
  if finds == "List.numbered" {
    expect tab.texts(css(".group-exact h3")) == ["Stats.frequencies"]
  }
}

test "turned pairs aren't offered if they find nothing new, and triples aren't turned" {
  typed = each(
    "[(a, b)] -> ([a], [b])",
    "[(Text, Float)] -> ([Text], [Float])",
    "[(Float, Float)] -> Chart",
    "[(Int, Text, Float)] -> ([Text], [Int], [Float])",
  )
  tab = open_tab("/?q={typed}")
  expect tab.is_visible(css(".results")) and tab.count(css("#nearby")) == 0
}

test "turned pairs are offered last, and list what they named whatever was ticked" {
  tab = open_tab("/?q=[a] -> Maybe ([a], _)&only=Graph")
  expect tab.texts(css("#nearby span"))
    == ["If there's always an answer: Pair.twin", "{other_way_round}: List.uncons"]
  tab.click(css("#nearby code", text: "[a] -> Maybe (_, [a])"))
  expect tab.texts(css(single_names)) == ["List.uncons"]
}

test "likely slips get a caution, once each" {
  tab = open_tab("/")
  expect tab.count(css(".alert")) == 0
  tab.type(field, "string -> Flaot -> string")
  expect tab.texts(css(".alert")) == [
    "string is a variable, since it begins with a small letter. The type is called Text.",
    "The library has no type called Flaot, so only a variable can stand for it.",
  ]

  tab.type(field, "(Int, Int, Int) -> Int -> Int -> Chart")
  expect tab.texts(css(".alert"))
    == ["At most 4 values are rearranged, so some orders weren't tried."]
}

test "Back brings the library as she left it, and browsing starts it afresh" {
  (search, names) = (css(table_search), css("tbody tr > :first-child"))
  tab = open_tab("/")
  tab.click("Browse the library")
  tab.click("Page 5")
  tab.click(css("tbody tr:first-child a"))
  expect tab.texts(css(".group-exact h3")) == ["Map.update"]
  tab.back()
  expect tab.is_visible("101–125 of 235") and tab.texts(names)[0] == "Map.update"

  tab.type(search, "average")
  tab.click(css("tbody tr:first-child a"))
  expect tab.value(field) == "[Float] -> Float"
  tab.back()
  expect tab.value(search) == "average"
  expect tab.texts(names)
    == ["Stats.mean", "Stats.weightedMean", "Stats.movingAverage", "Stats.meanByGroup"]

  tab.click(css("tbody tr:first-child a"))
  tab.click("Browse the library")
  expect tab.value(search) == "" and tab.is_visible("1–25 of 235")
}

test "an unfinished signature keeps the last results, and says which they are" {
  tab = open_tab("/")
  tab.type(field, "Int -> Bool")
  expect tab.count(css("#still-showing")) == 0
  tab.type(field, "Int -> Bool -")
  tab.type(field, "Int -> Bool ->")
  expect tab.texts(css("#still-showing")) == ["Still showing the results for Int → Bool"]
  expect tab.texts(css(single_names)) == ["Number.isPrime"]

  tab.click("Clear the signature")
  tab.type(field, "[")
  expect tab.count(css("article, #still-showing")) == 0 and tab.is_visible("The library")
}

test "a link to an unfinished signature opens with its mistake marked" {
  tab = open_tab("/?q=Maybe")
  expect tab.texts(css("#reading mark")) == ["Maybe"] and tab.is_visible("The library")
}

test "the slash key goes to the signature" {
  tab = open_tab("/")
  tab.click("smooth a series")
  expect not tab.is_focused(field)
  tab.press("/")
  expect tab.is_focused(field)
  expect tab.value(field) == "Int -> [Float] -> [Float]"
}

test "random use breaks nothing" {
  set_time_limit(120s)
  tab = open_tab("/")
  tab.run_random_steps(40)
}

test "a type with no arrow leads to the functions that take it" {
  tab = open_tab("/?q=Paper")
  tab.click(css("#nearby code", text: "Paper -> _"))
  expect tab.texts(css(".group-exact h3"))
    == ["Paper.title", "Paper.authors", "Paper.published", "Paper.references", "Paper.cites"]
}

// Each has all 64 tokens. The first two make the largest types, and the last makes many large ones.
test "replacements that multiply at each variable stay small enough to show" {
  set_time_limit(120s)
  typed = each(
    "T b c d e f g -> T (T a a a a a a) (T b b b b b b) (T c c c c c c) (T d d d d d d) (T e e e e e e) (T f f f f f f f)",
    samples.chain([4, 4, 5, 5, 5, 5, 5]),
    samples.chain([2, 2, 2, 2, 2, 2, 2, 2, 2, 3]),
    "T b c d{" _".repeat(18)} -> T (T a a a a a) (T b b b b) (T c c c c){" d".repeat(18)}",
  )
  tab = open_tab("/")
  tab.type(field, typed)
  tab.click("Show narrower functions")
  expect tab.texts(css("article h3")) == ["Function.identity"]
  expect tab.count(css("article *")) < 5000
  expect tab.texts(css(".replacements li"))[0].ends_with("…")
  expect not tab.texts(css(".replacements li"))[1].ends_with("…")

  tab.click("Show the steps for Function.identity")
  expect tab.count(css("dialog *")) < 15_000
  expect tab.count(css(".focus")) == tab.count(css(".move")) - 1
  expect tab.is_visible("The two types are the same.")
}

test "a card shows the values that are added to hers, and takes them last" {
  tab = open_tab("/?only=Stats+reordered")
  tab.type(field, "[Float] -> _")
  expect tab.texts(css("article h3")) == ["Stats.quantile", "Stats.confidence"]
  card = "article:first-of-type"
  expect tab.texts(css("{card} .adjustment")) == ["Arguments reordered"]
  expect tab.texts(css("{card} .lengthened code")) == ["[Float] → _1 → _2"]
  expect tab.texts(css("{card} .replacements li")) == ["_1 = Float", "_2 = Float"]
  expect tab.texts(css("{card} .box")) == ["[Float]", "Float", "Float", "[Float]"]
  expect tab.texts(css("{card} .added")) == ["Float", "Float"]
  expect tab.texts(css("{card} .adapter")) == ["wanted xs x = Stats.quantile x xs"]

  tab.click("Show the steps for Stats.quantile")
  expect tab.is_visible("Stats.quantile fits, once rearranged")
  expect tab.texts(css("dialog .lengthened code, dialog .rearranged code"))
    == ["[Float] → _1 → _2", "_1 → [Float] → _2"]
  expect tab.texts(css(".move")) == [
    "Replace every _1 with Float.",
    "Replace every _2 with Float.",
    "The two types are the same.",
  ]
}

test "a signature can be pasted with its full name" {
  tab = open_tab("/?narrower=true")
  tab.type(field, "[(a, b)] -> ([a], [b])")
  expected = tab.texts(css("article"))
  tab.click("Clear the signature")
  tab.type(field, "{each("List.unzip ::", "Data.List.unzip :")} [(a, b)] -> ([a], [b])")
  expect tab.texts(css("article")) == expected
  expect tab.texts(css(".group-exact h3")) == ["List.unzip"]
}

const bracket_caution =
  "Square brackets make a list here. A type's parts follow its name, as in List Float."

test "square brackets right after a type's name get a caution" {
  tab = open_tab("/")
  tab.type(field, each("List[Float] -> Float", "Text -> Optional[Int]"))
  expect tab.is_visible("No single function fits this type.")
  expect tab.texts(css(".alert")) == [bracket_caution]

  for typed in ["Maybe [a] -> [a]", "[[Float]] -> Float"] {
    tab.type(field, typed)
    expect tab.count(css(".alert")) == 0
  }
}

test "that's so for any type's name, wherever it is, and even if the signature is refused" {
  set_time_limit(120s)
  tab = open_tab("/")
  for name in ["List", "Dict", "Int", "Ünknown"] {
    for around in ["@[a]", "f :: a -> (@[[a]], @[b])", "@[Text, Int] -> Int", "@[]"] {
      for gap in ["", " ", "\u{a0}"] {
        tab.type(field, around.replace("@", "{name}{gap}"))
        expect tab.texts(css(".alert")).count(text => text == bracket_caution) == Int(gap == "")
      }
    }
  }
}

test "it shows once whether or not there are earlier results, and not for other brackets" {
  tab = open_tab("/?q=Dict[Text, Int]")
  expect tab.texts(css(".alert")) == [bracket_caution] and tab.is_visible("The library")
  tab.type(field, "List[Float]")
  tab.type(field, "List[Float] ->")
  expect tab.texts(css(".alert")) == [bracket_caution] and tab.is_visible(css("#still-showing"))

  for typed in ["Int->[Int]", "List::[a]", "Map Int([a])", "Map a[b]", "Map _[b]", "Map [Int][b]"] {
    tab.type(field, typed)
    expect tab.count(css(".alert")) == 0
  }
}
