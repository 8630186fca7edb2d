// A signature is a type together with the words that it was written in.
import ./parser
import ./tokens
import ./types { Owner, Type }

// A variable's name is the word at its number.
pub data Signature { type: Type, words: List<Text> }

// The text is cut in three round the word to blame, which is empty if the text stops too soon.
pub data Mistake { message: Text, before: Text, blamed: Text, after: Text }

pub fn parse(text: Str, owner: Owner = :person) -> Signature fails Mistake {
  placed = tokens.split(text)
  words = placed.map(word => word.text)
  whole = parser.parse(tokens.of(words), owner) catch unreadable {
    word = placed.get(unreadable.at) else tokens.Word { text: "", start: text.size }
    fail Mistake {
      message: unreadable.message,
      before: text[..word.start],
      blamed: word.text,
      after: text[word.start + word.text.size..],
    }
  }

  Signature { type: whole, words }
}
