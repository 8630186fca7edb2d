import ./fits
import ./library
import ./signature
import ./spelling

// Each result on a line, as its group, its name, its adjustments and its replacements.
fn results(typed: Str) -> List<Text> {
  parsed = signature.parse(typed)
  search(parsed.type, library.entries).map(fit => {
    names = spelling.names_for_match(parsed, fit.wanted, fit.entry.type)
    replacements = fit.shown_replacements()
      .map(each => "{names[each.variable]} = {spelling.text(each.value, names)}")
    adjustments = fit.adjustments.map(adjustment => adjustment.name)
    "{fit.group().name} {fit.entry.full_name()} ({adjustments.join(" ")}) {replacements.join(", ")}".trim()
  })
}

fn result_for(typed: Str, name: Str) -> Text {
  results(typed).first_where(line => line.contains(" {name} ")) else "no fit"
}

test "a list of pairs to a pair of lists" {
  expect results("[(Text, Float)] -> ([Text], [Float])") == [
    "exact Plot.barAxes ()",
    "general List.unzip (specialized) α = Text, β = Float",
    "rearranged Stats.scoresAndLabels (specialized swapped) α = Text",
  ]
  expect results("[(b, a)] -> ([b], [a])") == [
    "exact List.unzip () α = b, β = a",
    "narrower Plot.barAxes (narrowed) b = Text, a = Float",
    "narrower Stats.scoresAndLabels (swapped narrowed) α = b, a = Float",
  ]
}

test "merging two variables isn't exact" {
  expect result_for("(x, x) -> x", "Pair.first") == "general Pair.first (specialized) α = x, β = x"
  expect result_for("x -> y", "Function.identity")
    == "narrower Function.identity (narrowed) α = y, x = y"
}

test "a function's last variable counts as much as its first" {
  expect result_for("[(a, b, Int)] -> ([a], [b], [Int])", "List.unzip3")
    == "general List.unzip3 (specialized) α = a, β = b, γ = Int"
  expect result_for("(a -> b) -> (c -> a) -> (a, c) -> (b, a)", "Pair.mapBoth")
    == "general Pair.mapBoth (specialized) α = a, β = b, γ = c, δ = a"
}

test "a variable is one type, and doesn't contain itself" {
  expect result_for("[Int] -> [Text]", "List.reverse") == "no fit"
  expect result_for("a -> [a]", "Function.identity") == "no fit"
  expect result_for("[a] -> [a]", "List.flatten") == "no fit"
}

test "her a isn't the library's a" {
  expect result_for("[a] -> [[a]]", "List.singleton")
    == "general List.singleton (specialized) α = [a]"
}

test "each rearrangement is found" {
  expect result_for("[a] -> (a -> b) -> [b]", "List.map")
    == "rearranged List.map (reordered) α = a, β = b"
  expect result_for("([a], [b]) -> [(a, b)]", "List.zip")
    == "rearranged List.zip (regrouped) α = a, β = b"
  expect result_for("Matrix a -> Int -> Int -> Maybe a", "Matrix.at")
    == "rearranged Matrix.at (reordered regrouped) α = a"
  expect result_for("a -> b -> (b, a)", "Pair.make")
    == "rearranged Pair.make (reordered) α = b, β = a"
}

test "rearranging is preferred to narrowing" {
  expect result_for("(a, b) -> a", "Pair.second")
    == "rearranged Pair.second (reordered) α = b, β = a"
}

test "filling in a blank is no adjustment" {
  expect result_for("[Paper] -> _", "Paper.hIndex") == "exact Paper.hIndex () _ = Int"
  expect result_for("_ -> _", "Number.round") == "exact Number.round () _1 = Float, _2 = Int"
}

test "within a group, the smaller replacement wins" {
  expect results("Matrix Int -> Matrix Int") == [
    "general Matrix.transpose (specialized) α = Int",
    "general Function.identity (specialized) α = Matrix Int",
  ]
}

// Searches a library of just these types, given backward so that only ranking can put them right.
fn expect_ranked(typed: Str, best_first: [Text]) {
  entries = best_first.reversed().map(name => {
    Entry { module: "Test", name, type: signature.parse(name, owner: :library).type, summary: "" }
  })

  expect search(signature.parse(typed).type, entries).map(fit => fit.entry.name) == best_first
}

test "every crossing counts" {
  expect_ranked("A -> B -> C -> D -> R", [
    "A -> B -> C -> D -> R", "B -> A -> C -> D -> R", "B -> C -> A -> D -> R",
    "B -> C -> D -> A -> R", "C -> B -> D -> A -> R", "C -> D -> B -> A -> R",
    "D -> C -> B -> A -> R",
  ])
}

test "a swapped result counts for more than one crossing, and less than three" {
  expect_ranked("A -> B -> C -> (X, Y)", [
    "(A, B) -> C -> (X, Y)",
    "B -> A -> C -> (X, Y)",
    "A -> B -> C -> (Y, X)",
    "C -> B -> A -> (X, Y)",
  ])
}

test "the group decides, then the adjustments, then the replacements, and then the movement" {
  expect_ranked("[A] -> B -> c -> R", [
    "[A] -> B -> c -> R",  // Exact.
    "[a] -> B -> c -> R",  // More general.
    "a -> b -> c -> r",    // The same, with larger replacements.
    "c -> B -> [A] -> R",  // Rearranged, and nothing else.
    "c -> B -> [a] -> R",  // Two adjustments.
    "B -> a -> c -> R",    // Less movement, but a larger replacement.
    "(B, [a]) -> c -> R",  // A smaller replacement, but three adjustments.
    "[A] -> B -> C -> R",  // Only one adjustment, but narrower.
  ])
}

test "ties stay in the library's order" {
  expect results("[Float] -> Float")[..4] == [
    "exact Stats.sum ()",
    "exact Stats.mean ()",
    "exact Stats.median ()",
    "exact Stats.deviation ()",
  ]
}

test "functions on graphs come before those that take anything, whatever fills the blank" {
  expect results("Graph Paper -> _")[..8].all(line => line.starts_with("general Graph."))
}

test "replacements that double at each variable are worked out in full" {
  parsed =
    signature.parse("(b,c,d,e,f,g,h,i,j,k)->(a->a,b->b,c->c,d->d,e->e,f->f,g->g,h->h,i->i,j->j)")
  [fit] = search(parsed.type, library.entries) else panic("only identity should unify")
  expect fit.shown_replacements().map(each => each.value.nested().size).max() == 4083
}

fn names_in(typed: Str, group: fits.Group) -> List<Text> {
  search(signature.parse(typed).type, library.entries)
    .filter(fit => fit.group() == group)
    .map(fit => fit.entry.full_name())
}

// From exact to narrower.
fn group_sizes(typed: Str) -> List<Int> { fits.Group.all.map(group => names_in(typed, group).size) }

test "a blank result finds the functions that take her list second" {
  expect group_sizes("[Float] -> _")[..3] == [8, 48, 44]
  expect names_in("[Float] -> _", :rearranged)[..5]
    == ["Stats.quantile", "Stats.confidence", "Matrix.solve", "Plot.histogram", "List.map"]
  expect result_for("[Float] -> _", "Stats.quantile")
    == "rearranged Stats.quantile (reordered) _1 = Float, _2 = Float"
}

test "a blank result finds List.map, whatever her variable is called" {
  typed = each("[a] -> _", "[item] -> _")
  expect group_sizes(typed)[..3] == [21, 27, 40]
  expect fits.Group.all.all(group => names_in(typed, group) == names_in("[a] -> _", group))
  expect names_in(typed, :rearranged)[0] == "List.map"
  expect names_in(typed, :rearranged).has("List.foldLeft")
}

test "an added blank is never packed into a tuple, or passed beyond a function's arguments" {
  expect result_for("[a] -> _", each("Graph.connect", "Tree.label")) == "no fit"
  rearranged = names_in("Graph Paper -> _", :rearranged)
  expect rearranged.size == 13 and rearranged[0] == "Graph.connect"
}

test "no argument is added for a variable result, or for a blank elsewhere" {
  expect group_sizes("[Float] -> b") == [0, 0, 0, 56]
  expect group_sizes("_ -> Chart")[..3].sum() == 9
}

test "added blanks don't count towards the limit on length" {
  expect result_for("[T{" a".repeat(59)}] -> _", "List.map").starts_with("rearranged")
}
