// A signature is a type together with the words that it was written in.
import ./parser
import ./tokens { Word, max_tokens }
import ./types { Owner, Type }

// A variable's name is the word at its number.
pub data Signature { type: Type, words: List<Text> }

// The text is cut in three round the word to blame, which is empty if the text stops too soon.
pub data Mistake { message: Text, before: Text, blamed: Text, after: Text }

pub fn parse(text: Str, owner: Owner = :person) -> Signature fails Mistake {
  placed = tokens.split(text)
  if placed.size > max_tokens {
    message = "That's too long. A signature can have {max_tokens} names and signs."
    fail blame(placed[max_tokens], text, message)
  }

  words = placed.map(word => word.text)
  whole = parser.parse(tokens.of(words), owner) catch unreadable {
    word = placed.get(unreadable.at) else Word { text: "", start: text.size }
    fail blame(word, text, unreadable.message)
  }

  Signature { type: whole, words }
}

fn blame(word: Word, text: Str, message: Str) -> Mistake {
  Mistake { message, before: text[..word.start], blamed: word.text, after: text[word.end()..] }
}

pub type Reading = blank | mistaken(Mistake) | understood(Signature)

pub fn reading_of(text: Str) -> Reading {
  if tokens.split(text).is_empty() { return :blank }
  parsed = parse(text) catch mistake { return :mistaken(mistake) }
  :understood(parsed)
}

fn words_in(text: Str) -> List<Text> { tokens.split(text).map(word => word.text) }

fn type_in(text: Str) -> Type? {
  :understood(parsed) = reading_of(text) else return none
  parsed.type
}

// A search is given only the type, so renaming can't change its results or their order.
pub proof fn renaming_keeps_the_type(before: Str, after: Str) {
  require tokens.is_renaming(words_in(before), words_in(after))
  claim type_in(before) == type_in(after)

  if words_in(before).size <= max_tokens {
    tokens.renaming_keeps_the_tokens(words_in(before), words_in(after))
  }
}
