// Generated signatures. They use few names, so that the same ones often meet.
import ./signature { Signature }
import ./spelling
import ./tokens
import ./types { Type }

pub type Letter = first | second | third
pub type Leaf = variable(Letter) | blank | int | float | text

pub type Inner =
  | leaf(Leaf)
  | list(Leaf)
  | pair(Leaf, Leaf)
  | triple(Leaf, Leaf, Leaf)
  | maybe(Leaf)
  | function(Leaf, Leaf)

pub type Outer =
  | plain(Inner)
  | list(Inner)
  | pair(Inner, Inner)
  | triple(Inner, Inner, Inner)
  | maybe(Inner)
  | function(Inner, Inner)

// Five is one more than is ever rearranged.
pub type Arguments = List<Inner> where it.size <= 5

pub const usual_letters: List<Text> = ["a", "b", "c"]

fn Leaf.write(self, letters: [Text]) -> Text {
  match self {
    :variable(letter) => letters[Int(letter)]
    :blank => "_"
    :int => "Int"
    :float => "Float"
    :text => "Text"
  }
}

fn Inner.write(self, letters: [Text]) -> Text {
  match self {
    :leaf(x) => x.write(letters)
    :list(x) => "[{x.write(letters)}]"
    :pair(x, y) => "({x.write(letters)}, {y.write(letters)})"
    :triple(x, y, z) => "({x.write(letters)}, {y.write(letters)}, {z.write(letters)})"
    :maybe(x) => "(Maybe {x.write(letters)})"
    :function(x, y) => "({x.write(letters)} -> {y.write(letters)})"
  }
}

pub fn Outer.write(self, letters: [Text] = usual_letters) -> Text {
  match self {
    :plain(x) => x.write(letters)
    :list(x) => "[{x.write(letters)}]"
    :pair(x, y) => "({x.write(letters)}, {y.write(letters)})"
    :triple(x, y, z) => "({x.write(letters)}, {y.write(letters)}, {z.write(letters)})"
    :maybe(x) => "(Maybe {x.write(letters)})"
    :function(x, y) => "({x.write(letters)} -> {y.write(letters)})"
  }
}

// Random signatures seldom fit a large function, so these start from a function's own type.
pub type Slip =
  | fill(variable: u8, value: Inner)
  | overwrite(argument: u8, value: Leaf)
  | exchange(first: u8, second: u8)
  | pack(argument: u8, is_triple: Bool)
  | open(argument: u8)
  | swap_result
  | forget_result
  | forget(argument: u8)

pub type Slips = List<Slip> where it.size <= 5

// What she might type if she half remembered the function, or none if the page would refuse that as
// too long.
pub fn misremembered(offered: Type, slips: [Slip]) -> Signature? {
  var names = spelling.library_names(offered, letters: spelling.latin)
  var arguments = offered.arguments(), returned = offered.returned()
  for slip in slips {
    count = arguments.size
    match slip {
      :fill(at, value) if names.size > 0 =>
        names[names.keys()[Int(at) % names.size]] = value.write(usual_letters)
      :overwrite(at, value) if count > 0 =>
        arguments[Int(at) % count] = types.named(value.write(usual_letters))
      :exchange(first, second) if count > 0 =>
        arguments.swap(Int(first) % count, Int(second) % count)
      :pack(at, is_triple) if count > 1 => {
        start = Int(at) % (count - 1)
        end = min(start + (if is_triple { 3 } else { 2 }), count)
        arguments = arguments[..start] + [types.tuple(arguments[start..end])] + arguments[end..]
      }
      :open(at) if count > 0 => {
        start = Int(at) % count
        :built(:tuple, parts) = arguments[start] else continue
        arguments = arguments[..start] + parts + arguments[start + 1..]
      }
      :swap_result => if returned is :built(:tuple, parts) {
        returned = types.tuple(parts.reversed())
      }
      :forget_result => returned = types.named("_")
      // She knows that there's more to it, so she leaves the result open.
      :forget(at) if count > 1 => {
        _ = arguments.remove(Int(at) % count)
        returned = types.named("_")
      }
      else => {}
    }
  }

  typed = spelling.text(types.function(arguments, returned), names)
  if tokens.split(typed).size > tokens.max_tokens { none } else { signature.parse(typed) }
}

// Making its two sides the same gives each variable as many of the one before as `factors` says.
pub fn chain(factors: [Int]) -> Text {
  var taken = "T", returned = "T"
  for at, factor in factors {
    taken.add(" v{at + 1}")
    returned.add(" (T{" v{at}".repeat(factor)})")
  }

  "{taken} -> {returned}"
}
