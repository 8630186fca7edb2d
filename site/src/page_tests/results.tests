// The groups of single functions, and their cards.
import test_tabs { css, open_tab }
import ../rules/library
import ../rules/plain
import ../rules/samples
import ../rules/signature
import ./helpers { field }

with test_tabs

test "renaming changes only the names in the replacements" {
  tab = open_tab("/")
  tab.type(field, "[a] -> [b] -> [(a, b)]")
  before = tab.texts(css("article h3"))
  expect before[..2] == ["List.zip", "List.cross"]
  tab.type(field, "[gene] -> [a] -> [(gene, a)]")
  expect tab.texts(css("article h3")) == before
  expect tab.texts(css(".replacements li"))[..2] == ["α = gene", "β = a"]
}

test "a long list is drawn whole, in the plain version's groups and order" {
  typed = "[a] -> _ -> _"
  expected = plain.search(signature.parse(typed).type, library.entries)
  tab = open_tab("/?narrower=true")
  tab.type(field, typed)
  expect tab.texts(css("article h3")) == expected.map(each => each.entry.full_name())

  counts = List.filled_by(4, group => expected.count(each => each.closest[0].rank.0 == group))
  expect tab.texts(css("hgroup h2")) == [
    "Exact {counts[0]}",
    "More general {counts[1]}",
    "Rearranged {counts[2]}",
    "Narrower {counts[3]}",
  ]
}

test "narrower functions show only when she asks" {
  tab = open_tab("/")
  tab.click("a list of pairs to a pair of lists")
  expect tab.texts(css("hgroup h2")) == ["Exact 1"]
  expect tab.texts(css("p.narrower"))[0].starts_with("2 functions fit only if")
  tab.click("Show narrower functions")
  expect tab.texts(css("hgroup h2")) == ["Exact 1", "Narrower 2"]
  expect tab.texts(css(".group-narrower .replacements li"))[..2] == ["a = Text", "b = Float"]
  tab.click("Hide narrower functions")
  expect tab.texts(css("hgroup h2")) == ["Exact 1"]
}

test "a card shows every replacement, for the function's variables, hers and her blanks" {
  tab = open_tab("/?narrower=true")
  tab.type(field, "[(a, b, Int)] -> ([a], [b], [Int])")
  expect tab.texts(css("hgroup h2")) == ["More general 1"]
  expect tab.texts(css("article h3")) == ["List.unzip3"]
  expect tab.texts(css(".replacements li")) == ["α = a", "β = b", "γ = Int"]

  tab.type(field, "[(Text, b, Int)] -> (_, [Bool], _)")
  expect tab.texts(css("hgroup h2")) == ["Narrower 1"]
  expect tab.texts(css(".replacements li"))
    == ["α = Text", "β = Bool", "γ = Int", "b = Bool", "_1 = [Text]", "_2 = [Int]"]
}

test "a card lists the function's variables first, and then hers and her blanks as she wrote them" {
  tab = open_tab("/?narrower=true&q=[(_, b, Int)] -> ([Text], [Bool], _)")
  expect tab.texts(css("article h3")) == ["List.unzip3"]
  expect tab.texts(css(".replacements li"))
    == ["α = Text", "β = Bool", "γ = Int", "_1 = Text", "b = Bool", "_2 = [Int]"]
}

// Each has all 64 tokens. The first two make the largest types, and the last makes many large ones.
test "replacements that multiply at each variable stay small enough to show" {
  set_time_limit(120s)
  typed = each(
    "T b c d e f g -> T (T a a a a a a) (T b b b b b b) (T c c c c c c) (T d d d d d d) (T e e e e e e) (T f f f f f f f)",
    samples.chain([4, 4, 5, 5, 5, 5, 5]),
    samples.chain([2, 2, 2, 2, 2, 2, 2, 2, 2, 3]),
    "T b c d{" _".repeat(18)} -> T (T a a a a a) (T b b b b) (T c c c c){" d".repeat(18)}",
  )
  tab = open_tab("/")
  tab.type(field, typed)
  tab.click("Show narrower functions")
  expect tab.texts(css("article h3")) == ["Function.identity"]
  expect tab.count(css("article *")) < 5000
  expect tab.texts(css(".replacements li"))[0].ends_with("…")
  expect not tab.texts(css(".replacements li"))[1].ends_with("…")

  tab.click("Show the steps for Function.identity")
  expect tab.count(css("dialog *")) < 15_000
  expect tab.count(css(".focus")) == tab.count(css(".move")) - 1
  expect tab.is_visible("The two types are the same.")
}

test "the wires and the line of code send each value to its place" {
  tab = open_tab("/")
  tab.click("one cell of a matrix")
  expect tab.texts(css("article h3")) == ["Matrix.at"]
  expect tab.texts(css(".box")) == ["Matrix a", "Int", "Int", "Int", "Int", "Matrix a"]
  expect tab.texts(css(".boxes:last-child .tuple .box")) == ["Int", "Int"]
  expect tab.attribute(css("figure path:nth-child(1)"), "d") == "M 50 0 C 50 28, 250 12, 250 40"
  expect tab.attribute(css("figure path:nth-child(2)"), "d") == "M 150 0 C 150 28, 50 12, 50 40"
  tab.click("Copy the call of Matrix.at")
  expect tab.copied() == "wanted matrix n m = Matrix.at (n, m) matrix"
  expect tab.is_visible("Copied.")
}

test "a swapped result is drawn from what's returned to what she wants" {
  tab = open_tab("/")
  expect tab.texts(css("figure .eyebrow")) == ["It returns", "You want"]
  expect tab.texts(css(".box")) == ["[Float]", "[Text]", "[Text]", "[Float]"]
}

test "a card shows the values that are added to hers, and takes them last" {
  tab = open_tab("/?only=Stats+reordered")
  tab.type(field, "[Float] -> _")
  expect tab.texts(css("article h3")) == ["Stats.quantile", "Stats.confidence"]
  card = "article:first-of-type"
  expect tab.texts(css("{card} .adjustment")) == ["Arguments reordered"]
  expect tab.texts(css("{card} .lengthened code")) == ["[Float] → _1 → _2"]
  expect tab.texts(css("{card} .replacements li")) == ["_1 = Float", "_2 = Float"]
  expect tab.texts(css("{card} .box")) == ["[Float]", "Float", "Float", "[Float]"]
  expect tab.texts(css("{card} .added")) == ["Float", "Float"]
  expect tab.texts(css("{card} .adapter")) == ["wanted xs x = Stats.quantile x xs"]

  tab.click("Show the steps for Stats.quantile")
  expect tab.is_visible("Stats.quantile fits, once rearranged")
  expect tab.texts(css("dialog .lengthened code, dialog .rearranged code"))
    == ["[Float] → _1 → _2", "_1 → [Float] → _2"]
  expect tab.texts(css(".move")) == [
    "Replace every _1 with Float.",
    "Replace every _2 with Float.",
    "The two types are the same.",
  ]
}
