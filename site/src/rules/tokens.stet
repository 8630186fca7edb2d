// Cuts a signature into words, and turns those into tokens in which variables have no names.
import unicode

// Each variable can multiply a replacement's size, so a longer signature could freeze the page.
pub const max_tokens = 64

// `start` counts bytes from the beginning of the signature.
pub data Word { text: Text, start: Int }

pub fn Word.end(self) -> Int { @start + @text.size }

// A variable's number is the position of the first word that names it.
pub type Token = variable(Int) | type_name(Text) | sign(Text)

fn is_name_char(c: Char) -> Bool { unicode.is_word_char(c) or c is '_' | '\'' }

// A word is a name, an arrow, or any other single character.
fn first_word_size(text: Str) -> Int {
  if text.starts_with("->") or text.starts_with("=>") or text.starts_with("::") { return 2 }

  var size = 0
  for c in text.chars {
    if not is_name_char(c) {
      return if size == 0 { c.utf8_size() } else { size }
    }

    size += c.utf8_size()
  }

  size
}

// A signature that's pasted from code begins with the function's name, which is left out.
pub fn split(text: Str) -> List<Word> {
  var words = List<Word>(), start = 0
  while start < text.size {
    word = text[start..start + first_word_size(text[start..])]
    if not unicode.trim(word).is_empty() { words.push(Word { text: word, start }) }
    start += word.size
  }

  words.remove_range(0, module_word_count(words, text))
  if words.size > 2 and words[1].is_colon() { words.remove_range(0, 2) }
  words
}

fn Word.is_colon(self) -> Bool { @text is ":" | "::" }

// How many words there are before `unzip` in `Data.List.unzip ::`.
fn module_word_count(words: [Word], text: Str) -> Int {
  colon = words.find_where(word => word.is_colon()) else return 0
  if colon == 0 { return 0 }
  for c in text[words[0].start..words[colon - 1].end()].chars {
    if not is_name_char(c) and c != '.' { return 0 }
  }

  colon - 1
}

fn is_type_name(word: Str) -> Bool {
  for first in word.chars { return unicode.is_upper(first) }
  false
}

// As in `List[Float]`. The tokens can't tell that from `List [Float]`.
pub fn has_bracket_against_name(text: Str) -> Bool {
  split(text).any(word => text[word.end()..].starts_with("[") and is_type_name(word.text))
}

pub fn is_variable_name(word: Str) -> Bool {
  for first in word.chars {
    return is_name_char(first) and not first.is_digit() and not is_type_name(word) and word != "_"
  }

  false
}

// As in `Data.List.unzip`, with a whole name on each side of every dot.
pub fn is_dotted_name(text: Str) -> Bool {
  for part in text.split('.') {
    is_name = is_type_name(part) or is_variable_name(part)
    if not is_name or first_word_size(part) != part.size { return false }
  }

  text.has('.')
}

fn token(word: Str, words: [Text]) -> Token {
  if is_variable_name(word) and words.find(word) is some(first) { return :variable(first) }
  if is_type_name(word) { return :type_name(word) }
  :sign(if word == "→" { "->" } else { word })
}

pub fn of(words: [Text]) -> List<Token> {
  // Each variable is looked for among all the words, which would take minutes for a long text.
  proved require words.size <= max_tokens

  words.map(word => token(word, words))
}

// Only the variables' names differ, and two of them are the same now just if they were before.
pub spec fn is_renaming(before: [Text], after: [Text]) -> Bool {
  before.size == after.size
    and (every i in 0..before.size {
      before[i] == after[i] or (is_variable_name(before[i]) and is_variable_name(after[i]))
    })
    and every i in 0..before.size {
      every j in 0..before.size { (before[i] == before[j]) == (after[i] == after[j]) }
    }
}

pub proof fn renaming_keeps_the_tokens(before: [Text], after: [Text]) {
  require is_renaming(before, after) and before.size <= max_tokens
  claim of(before) == of(after)
}
