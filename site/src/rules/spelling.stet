// Writes types back in the notation.
import ./recipe { Recipe }
import ./signature { Signature }
import ./types { Former, Type, Variable }

// There are enough for the two functions of a recipe.
const greek: List<Text> = ["α", "β", "γ", "δ", "ε", "ζ", "η", "θ"]
pub const latin: List<Text> = ["a", "b", "c", "d", "e", "f"]

pub type Names = Map<Variable, Text>

// Her variables keep the names that she gave them, and every blank is an underscore.
pub fn names_as_typed(signature: Signature) -> Names {
  Map.of(signature.type.variables(), variable => (variable, signature.words[variable.number]))
}

// The library's variables are Greek letters, so that they can't be taken for hers.
pub fn library_names(offered: Type, letters: [Text] = greek) -> Names {
  var names = Names()
  for at, variable in offered.variables() { names[variable] = letters[at] }
  names
}

// Names for both sides of a match, no two of which are alike. `wanted` is her type as it's matched,
// which may have added blanks.
pub fn names_for_match(signature: Signature, wanted: Type, offered: Type) -> Names {
  var names = names_as_typed(signature)
  blanks =
    wanted.variables().filter(variable => variable.owner == :blank).sorted_by(blank => blank.number)
  if blanks.size > 1 {
    for at, blank in blanks { names[blank] = unused("_{at + 1}", signature.words) }
  }

  for variable, letter in library_names(offered) {
    names[variable] = unused(letter, signature.words)
  }

  names
}

// The outer function's letters come first, and the inner's go on from there.
pub fn names_for_recipe(signature: Signature, recipe: Recipe) -> Names {
  names_for_match(signature, signature.type, types.tuple([recipe.outer.type, recipe.inner_type()]))
}

fn unused(name: Str, taken: [Text]) -> Text {
  if taken.has(name) { unused("{name}'", taken) } else { name }
}

// Where a type stands decides whether it needs brackets.
pub type Place = free | before_arrow | after_name

// A stretch of text that's drawn in one style.
pub type Span = sign(Text) | type_name(Text) | variable(Variable)

// How one level of a type is written: its own spans, and gaps for its parts.
pub type Slot = span(Span) | part(Int, Place)

pub fn slots(former: Former, part_count: Int, place: Place) -> List<Slot> {
  match former {
    :list => bracketed("[", [:part(0, :free)], "]")
    :tuple => {
      var inner = List<Slot>()
      for at in 0..part_count {
        if at > 0 { inner.push(:span(:sign(", "))) }
        inner.push(:part(at, :free))
      }

      bracketed("(", inner, ")")
    }
    :function => {
      inner: List<Slot> = [:part(0, :before_arrow), :span(:sign(" → ")), :part(1, :free)]
      if place == :free { inner } else { bracketed("(", inner, ")") }
    }
    :named(name) => {
      var inner: List<Slot> = [:span(:type_name(name))]
      for at in 0..part_count { inner.extend([:span(:sign(" ")), :part(at, :after_name)]) }
      if place == :after_name and part_count > 0 { bracketed("(", inner, ")") } else { inner }
    }
  }
}

fn bracketed(open: Str, inner: [Slot], close: Str) -> List<Slot> {
  [Slot.span(:sign(open))] + inner + [Slot.span(:sign(close))]
}

pub fn spans(whole: Type) -> List<Span> {
  var written = List<Span>()
  write(edit written, whole, :free, Int.max_value())
  written
}

// Any type that she can write has fewer spans than this. But each replacement can multiply a type's
// size, so that one from a short signature can have over 100,000.
pub const max_spans = 200

pub const ellipsis = Span.sign("…")

// As much of a type as is drawn.
pub fn excerpt(whole: Type, place: Place = :free) -> List<Span> {
  claim result.size <= max_spans

  var written = List<Span>()
  write(edit written, whole, place, max_spans)
  if written.size <= max_spans { written } else { written[..max_spans - 1] + [ellipsis] }
}

// Stops once there are more spans than `limit`.
fn write(edit written: List<Span>, whole: Type, place: Place, limit: Int) {
  match whole {
    :variable(variable) => written.push(:variable(variable))
    :built(former, parts) => for slot in slots(former, parts.size, place) {
      if written.size > limit { return }
      match slot {
        :part(at, inner_place) => write(edit written, parts[at], inner_place, limit)
        :span(span) => written.push(span)
      }
    }
  }
}

pub fn Span.text(self, names: Names) -> Text {
  match self {
    :sign(text) | :type_name(text) => text
    :variable(variable) => names[variable]
  }
}

pub fn text(whole: Type, names: Names) -> Text {
  spans(whole).map(span => span.text(names)).join("")
}

// The same with arrows that a keyboard has, for putting in the search field.
pub fn for_typing(whole: Type, names: Names) -> Text { text(whole, names).replace("→", "->") }

// What she'd type to search for a library function's own type.
pub fn search_for(offered: Type) -> Text {
  for_typing(offered, library_names(offered, letters: latin))
}
