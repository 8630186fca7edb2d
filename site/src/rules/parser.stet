// Reads tokens as a type, by this grammar:
//
//     type    = applied, or applied -> type
//     applied = a type's name and then its parts, each an atom, or just an atom
//     atom    = a variable, _, a type's name, [type], or (type, type, …)
import ./tokens { Token, max_tokens }
import ./types { Owner, Type, Variable }
import ./vocabulary

// `at` is the position of the token to blame, or the number of tokens if some are missing.
pub data Unreadable { at: Int, message: Text }

type Parser { tokens: [Token], owner: Owner, at: Int = 0 }

pub fn parse(all: [Token], owner: Owner) -> Type fails Unreadable {
  // This also limits how deep the calls go.
  proved require all.size <= max_tokens

  // What comes before => may be a type class, so there's no use in blaming it as a type.
  if all.find(:sign("=>")) is some(at) {
    fail Unreadable {
      at,
      message: "An arrow is written ->. There are no type classes, so leave out a part like “Ord a =>”.",
    }
  }

  var parser = Parser { tokens: all, owner }
  whole = parser.read_type()
  left_over = all.get(parser.at) else return whole
  fail parser.unexpected(match left_over {
    :sign(",") => "A pair needs round brackets, as in (a, b)."
    :sign(")" | "]") => "This bracket was never opened."
    else => "Expected an arrow here, written ->."
  })
}

fn Parser.eat(edit self, sign: Str) -> Bool {
  is_next = @tokens.get(@at) is some(:sign(next)) and next == sign
  if is_next { @at += 1 }
  is_next
}

fn Parser.read_type(edit self) -> Type fails Unreadable {
  first = @read_applied()
  if @eat("->") { types.function([first], @read_type()) } else { first }
}

fn Parser.is_at_atom(self) -> Bool {
  @tokens.get(@at) is some(:variable(_) | :type_name(_) | :sign("_" | "(" | "["))
}

fn Parser.read_applied(edit self) -> Type fails Unreadable {
  start = @at
  if @tokens.get(start) is some(:type_name(name)) {
    @at += 1
    var parts = List<Type>()
    while @is_at_atom() { parts.push(@read_atom()) }
    return build_named(name, parts, start)
  }

  atom = @read_atom()
  if @tokens[start] is :variable(_) and @is_at_atom() {
    fail Unreadable {
      at: start,
      message: "A word in small letters is a variable, so another type can't follow it. Write [a] for a list, and -> between arguments.",
    }
  }

  atom
}

fn Parser.read_atom(edit self) -> Type fails Unreadable {
  if not @is_at_atom() {
    fail @unexpected("A type is missing here, such as Int, [a] or _.")
  }

  start = @at
  @at += 1
  match @tokens[start] {
    :variable(number) => :variable(Variable { owner: @owner, number })
    :type_name(name) => build_named(name, [], start)
    :sign("[") => @read_list()
    :sign("(") => @read_tuple()
    :sign(_) => :variable(Variable { owner: :blank, number: start })
  }
}

fn Parser.read_list(edit self) -> Type fails Unreadable {
  item = @read_type()
  if @eat(",") {
    fail Unreadable {
      at: @at - 1,
      message: "A list holds one type. For a list of pairs, write [(a, b)].",
    }
  }

  if not @eat("]") { fail @unexpected("Expected a closing ] here.") }
  :built(:list, [item])
}

fn Parser.read_tuple(edit self) -> Type fails Unreadable {
  if @eat(")") { return types.tuple([]) }
  var parts: List<Type> = [@read_type()]
  while @eat(",") { parts.push(@read_type()) }
  if not @eat(")") { fail @unexpected("Expected a closing ) here.") }
  types.tuple(parts)
}

// A name that the library doesn't use is the person's own type, and can have any parts.
fn build_named(name: Str, take parts: List<Type>, at: Int) -> Type fails Unreadable {
  known = vocabulary.find(name) else return :built(:named(name), parts)
  if parts.size != known.part_count {
    fail Unreadable {
      at,
      message: match known.part_count {
        0 => "{name} takes no type after it. Is an arrow missing?"
        1 => "{name} takes one type after it, as in ({name} a)."
        else => "{name} takes two types after it, as in ({name} a b)."
      },
    }
  }

  :built(if known == :list { :list } else { :named(known.title) }, parts)
}

fn Parser.unexpected(self, usual: Str) -> Unreadable {
  special = if @tokens.get(@at) is some(:sign(sign)) { advice(sign) } else { none }
  Unreadable { at: @at, message: special else usual }
}

// A sign that's no part of the notation is most likely a habit from another language.
table advice(sign: Str) -> Str? {
  "->" or "," or "_" or "(" or ")" or "[" or "]" => none
  "-" or "=" or ">" => "An arrow is written ->."
  "*" or "×"        => "A pair is written (a, b)."
  "?"               => "Write Maybe a for a value that may be missing, or _ for a type that you don't know."
  else              => "This isn't part of the notation."
}
