import ./samples
import ./types { Variable, function, named, tuple }

fn are_same(first: Str, second: Str) -> Bool { parse(first).type == parse(second).type }

// Shows where the blame falls, and then the message.
fn complaint(text: Str) -> Text {
  _ = parse(text) catch e { return "{e.before}«{e.blamed}»{e.after} {e.message}" }
  "none"
}

test "a list of pairs to a pair of lists" {
  a = Type.variable(Variable { owner: :person, number: 2 })
  int = named("Int")
  expect parse("[(a, Int)] -> ([a], [Int])").type
    == function([:built(:list, [tuple([a, int])])], tuple([
      :built(:list, [a]),
      :built(:list, [int]),
    ]))
}

test "arrows group to the right" {
  expect are_same("Int -> Text -> Bool", "Int -> (Text -> Bool)")
  expect not are_same("Int -> Text -> Bool", "(Int -> Text) -> Bool")
}

test "other spellings mean the same" {
  expect are_same("String → Option Double", "Text->Maybe Float")
  expect are_same("List (Dict Str Integer)", "[Map Text Int]")
  expect are_same("a :: b -> a", "\u{a0} x\t-> y ")
}

test "names don't matter, but which variables are the same does" {
  expect are_same("a -> b -> a", "β -> item_2' -> β")
  expect not are_same("a -> b -> a", "a -> b -> b")
  expect parse("_ -> _").type.variables().size == 2
}

// The proof about renaming starts from words, so these are names that could be cut or read wrongly.
const awkward_names: List<Text> = [
  "a", "ab", "aB", "a1", "a'", "a_", "_a", "__", "_1", "'a", "int", "maybe", "list", "α", "α'", "ß",
  "é", "e\u{301}", "名前", "סוג", "{"long".repeat(100)}1", "{"long".repeat(100)}2",
]

test "any two names are read as two variables, with or without spaces round them" {
  for x in awkward_names {
    for y in awkward_names.filter(name => name != x) {
      expect are_same("{x}->Map {y} {x}→[({x},_,{y})]->{y}", "a -> Map b a -> [(a, _, b)] -> b")
    }
  }
}

const fat_arrow_advice =
  "An arrow is written ->. There are no type classes, so leave out a part like “Ord a =>”."

test "a mistake is pointed out" {
  expect complaint("[a] ->") == "[a] ->«» A type is missing here, such as Int, [a] or _."
  expect complaint("(α, β] → α") == "(α, β«]» → α Expected a closing ) here."
  expect complaint("[a -> b") == "[a -> b«» Expected a closing ] here."
  expect complaint("[a] [b]") == "[a] «[»b] Expected an arrow here, written ->."
  expect complaint("a => b") == "a «=>» b {fat_arrow_advice}"
  expect complaint("a = b") == "a «=» b An arrow is written ->."
  expect complaint("a * b") == "a «*» b A pair is written (a, b)."
  expect complaint("a -> 🙂") == "a -> «🙂» This isn't part of the notation."
  expect complaint("a -> Maybe") == "a -> «Maybe» Maybe takes one type after it, as in (Maybe a)."
  expect complaint("Int Int") == "«Int» Int Int takes no type after it. Is an arrow missing?"
  expect complaint("a, b -> a") == "a«,» b -> a A pair needs round brackets, as in (a, b)."
  expect complaint("a -> b)") == "a -> b«)» This bracket was never opened."
  expect complaint("[a, b]").starts_with("[a«,» b] A list holds one type.")
  expect complaint("list of pairs").starts_with("«list» of pairs A word in small letters")
}

test "the limit on length also limits nesting" {
  expect complaint("Set {"[".repeat(31)}a{"]".repeat(31)}") == "none"
  expect complaint("(".repeat(5000)).ends_with("A signature can have 64 names and signs.")
}

test "any text is read or refused, and none of it is lost" (text: Text) {
  _ = parse(text) catch e { expect "{e.before}{e.blamed}{e.after}" == text }
}

test "a whole document that's pasted by mistake is refused without delay" {
  set_time_limit(30s)
  pasted = List.filled_by(200_000, at => "word{at}").join(" ")
  :mistaken(mistake) = reading_of(pasted) else panic("it's too long to be read")
  expect mistake.blamed == "word64" and mistake.message.starts_with("That's too long.")
}

// The type that's read, or else where the blame falls and why.
fn outcome(text: Str) -> (Type?, Text) {
  parsed = parse(text) catch e { return (none, "«{e.blamed}»{e.after} {e.message}") }
  (parsed.type, "")
}

type Modules = List<u8> where it.size <= 40

test "any function's name is ignored, under any modules, whatever comes after it" (
  modules: Modules,
  name: u8,
  sample: samples.Outer,
) {
  names = awkward_names + ["List", "Data", "Maybe", "Ünï"]
  path = modules.map(at => "{names[Int(at) % names.size]}.").join("")
  plain_name = names[Int(name) % names.size]
  longest = "T{" a".repeat(max_tokens - 1)}"
  for colon in [":", "::", " : ", " ::\t"] {
    for rest in [sample.write(), "{sample.write()} ->", longest, "{longest} a"] {
      expect outcome(" {path}{plain_name}{colon}{rest}") == outcome(rest)
    }

    expect outcome("{path}{plain_name}{colon}") == outcome("{plain_name}{colon}")
  }
}

test "nothing but one name is ignored" {
  expect complaint("List unzip :: a") == "List unzip «::» a This isn't part of the notation."
  expect complaint("a . b :: a") == "a «.» b :: a This isn't part of the notation."
  expect complaint("a->b.c :: a") == "a->b«.»c :: a This isn't part of the notation."
  expect complaint("a.b -> a") == "a«.»b -> a This isn't part of the notation."
}

// Real and Random are also the names of types here.
const constraints: List<Text> = [
  "Ord a", "Real a", "Random a", "Monad m", "MonadState s m", "Show (f a)", "(Eq a, Real b)",
  "forall a. Num a", "sort :: Ord a", "Data.List.sort :: (Ord a)",
]

test "any type class gets the advice to leave it out, whatever it's on" (sample: samples.Outer) {
  for constraint in constraints {
    expect complaint("{constraint} => {sample.write()}")
      == "{constraint} «=>» {sample.write()} {fat_arrow_advice}"
  }
}
