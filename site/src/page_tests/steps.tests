// The steps, for a function that fits and for one that doesn't. What Back does to them is in
// history.tests.
import test_tabs { css, open_tab, role }
import ./helpers { field }

with test_tabs

test "the steps of a match are shown, and Escape closes them" {
  tab = open_tab("/")
  tab.click("Show the steps for List.unzip")
  expect tab.is_visible("List.unzip fits, and is more general")
  expect tab.texts(css(".move"))
    == ["Replace every α with Text.", "Replace every β with Float.", "The two types are the same."]
  expect tab.texts(css(".focus code")) == ["Text", "α", "Float", "β"]
  tab.press("escape")
  expect tab.count(css("dialog")) == 0

  tab.click("Show the steps for Stats.scoresAndLabels")
  expect tab.texts(css("dialog .rearranged code")) == ["[(Text, Float)] → ([Float], [Text])"]
  expect tab.texts(css(".move")) == ["Replace every α with Text.", "The two types are the same."]
}

test "the steps say how well each function fits" {
  tab = open_tab("/")
  tab.click("a list of pairs to a pair of lists")
  tab.click("Show the steps for List.unzip")
  expect tab.is_visible("List.unzip fits exactly")
  tab.click("Close")
  tab.click("Show narrower functions")
  tab.click("Show the steps for Plot.barAxes")
  expect tab.is_visible("Plot.barAxes fits only a special case")
}

test "below a mistake, the steps are for the signature that's still showing" {
  tab = open_tab("/?q=Int -> [Float] -> [Float]")
  tab.paste(field, " ->")
  tab.click("Show the steps for List.take")
  expect tab.is_visible("List.take fits, and is more general")
  expect tab.texts(css(".move")) == ["Replace every α with Float.", "The two types are the same."]
}

test "below a name that's also a variable, the steps are for that variable" {
  tab = open_tab("/?q=length")
  tab.type(css("#why-not"), "Stats.mean")
  tab.press("enter")
  expect tab.is_visible("Stats.mean fits only a special case")
  expect tab.texts(css(".move"))
    == ["Replace every length with [Float] → Float.", "The two types are the same."]
}

test "she can ask why a function doesn't fit" {
  tab = open_tab("/")
  tab.type(field, "a -> [a]")
  tab.type(css("#why-not"), "function.IDENT")
  tab.press("enter")
  expect tab.is_visible("Function.identity doesn't fit")
  expect tab.texts(css(".move"))
    == ["Replace every α with a.", "a would have to be [a], and no type can contain itself."]
  tab.click("Close")

  tab.type(field, "[Int] -> [Text]")
  tab.type(css("#why-not"), "reverse")
  tab.press("enter")
  expect tab.texts(css(".move"))
    == ["Replace every α with Int.", "No replacement can make Text the same as Int."]
}

test "asking about map offers every function that's called map" {
  tab = open_tab("/")
  tab.type(css("#why-not"), "map")
  expect tab.texts(role(:option))[..7]
    == ["List.map", "Maybe.map", "Result.map", "Set.map", "Random.map", "Matrix.map", "Tree.map"]
}

test "asking about a name that doesn't exist opens nothing" {
  tab = open_tab("/")
  tab.type(css("#why-not"), "frobnicate")
  expect tab.is_visible("No function has that name.")
  tab.press("enter")
  expect tab.count(css("dialog")) == 0
}

// Whatever comes before the steps, and then the last of them.
fn why_not(typed: Str, name: Str) -> List<Text> {
  tab = open_tab("/")
  tab.type(field, typed)
  tab.type(css("#why-not"), name)
  tab.press("enter")
  expect tab.is_visible("{name} doesn't fit")
  tab.texts(css("dialog :is(.lengthened, .rearranged, .counts, .stop .move)"))
}

test "the steps don't blame an order of arguments that the search forgives" {
  expect why_not("[Int] -> (Int -> Bool) -> Text", "List.filter") == [
    "Your type is first rearranged to (Int → Bool) → [Int] → Text",
    "No replacement can make Text the same as [Int].",
  ]
  expect why_not("[Float] -> Text -> Chart", "Plot.histogram") == [
    "Your type is first rearranged to Text → [Float] → Chart",
    "No replacement can make Text the same as Int.",
  ]
}

test "the steps don't blame a tuple that the search would pack" {
  expect why_not("Matrix a -> Int -> Int -> a", "Matrix.at") == [
    "Your type is first rearranged to (Int, Int) → Matrix a → a",
    "a would have to be Maybe a, and no type can contain itself.",
  ]
}

test "the steps don't blame an argument that a blank result leaves out" {
  expect why_not("[Float] -> Bool -> _", "Random.bootstrap") == [
    "It takes more than you wrote, so your type is read as [Float] → Bool → _1 → _2",
    "Your type is first rearranged to Bool → _1 → [Float] → _2",
    "No replacement can make Bool the same as Int.",
  ]
  expect why_not("Text -> _", "Plot.histogram") == ["No replacement can make Text the same as Int."]
}

test "a wrong number of arguments is pointed out first" {
  set_time_limit(120s)
  expect why_not("[Float] -> Chart", "Plot.histogram") == [
    "Plot.histogram takes two arguments, and your type takes one.",
    "No replacement can make [Float] the same as Int.",
  ]
  expect why_not("Int -> Int -> _", "Number.isPrime")[0]
    == "Number.isPrime takes one argument, and your type takes two."
  expect why_not("{"Int -> ".repeat(12)}Int", "Map.empty")[0]
    == "Map.empty takes no arguments, and your type takes 12."
  expect why_not("Int", "Number.isPrime")[0]
    == "Number.isPrime takes one argument, and your type takes none."
}

test "the order that she wrote is explained when no other is closer" {
  expect why_not("[Int] -> [Text]", "List.reverse")
    == ["No replacement can make Text the same as Int."]
  expect why_not("Int -> Text -> Bool", "Number.gcd")
    == ["No replacement can make Text the same as Int."]
}
