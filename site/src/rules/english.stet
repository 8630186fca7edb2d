// Says a signature in words, so that the person can see whether she typed what she meant.
import ./signature { Signature }
import ./spelling { Names }
import ./types { Type }
import ./vocabulary

type Number = one | many

pub fn reading(signature: Signature) -> Text {
  names = spelling.names_as_typed(signature)
  arguments = signature.type.arguments()
  returned = phrase(signature.type.returned(), :one, names)
  if arguments.is_empty() { return "Takes nothing, and is just {returned}." }
  "Takes {arguments.map(argument => phrase(argument, :one, names)).join(", then ")}. Returns {returned}."
}

pub fn argument_counts(function_name: Str, offered: Type, wanted: Type) -> Text {
  its = match offered.arguments().size {
    0 => "no arguments"
    1 => "one argument"
    count => "{count_word(count)} arguments"
  }

  "{function_name} takes {its}, and your type takes {count_word(wanted.arguments().size)}."
}

const small_counts: List<Text> = [
  "none", "one", "two", "three", "four", "five", "six", "seven", "eight", "nine",
]

fn count_word(count: Int) -> Text { small_counts.get(count) else "{count}" }

fn phrase(whole: Type, number: Number, names: Names) -> Text {
  match whole {
    :variable(variable) if variable.owner == :blank => "anything"
    :variable(variable) => names[variable]
    :built(:list, parts) => filled_in(:list, parts, number, names)
    :built(:tuple, []) => "nothing"
    :built(:tuple, parts) => "{noun(tuple_word(parts.size), number)} of {series(parts, names)}"
    :built(:function, _) => {
      returned = phrase(whole.returned(), :one, names)
      "{noun("function", number)} from {series(whole.arguments(), names)} to {returned}"
    }
    :built(:named(name), parts) => {
      known = vocabulary.find(name) else return spelling.text(whole, names)
      filled_in(known, parts, number, names)
    }
  }
}

table tuple_word(size: Int) -> Str {
  2    => "pair"
  3    => "triple"
  else => "tuple"
}

fn noun(word: Str, number: Number) -> Text {
  if number == :one { "a {word}" } else { "{word}s" }
}

fn series(parts: [Type], names: Names) -> Text {
  var phrases = parts.map(part => phrase(part, :one, names))
  last = phrases.pop() else return ""
  if phrases.is_empty() { last } else { "{phrases.join(", ")} and {last}" }
}

fn filled_in(known: vocabulary.Known, parts: [Type], number: Number, names: Names) -> Text {
  var words: Text = if number == :one { known.one } else { known.many }
  for at, part in parts {
    (singular, plural) = ("#{at + 1}", "*{at + 1}")
    words = if words.contains(singular) {
      words.replace(singular, phrase(part, :one, names))
    } else {
      words.replace(plural, phrase(part, :many, names))
    }
  }

  words
}
