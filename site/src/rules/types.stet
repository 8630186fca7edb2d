// The types that people search by, and that the library's functions have.
import ./lemmas { curried, final_result, weight }
import ./replacing { occurs }

// A variable is one that the person named, a blank that she left, or one of a library function's.
// So her `a` can never be mistaken for a function's `a`.
pub type Owner = person | blank | library

// A variable has no name here, which is why no name can affect a search.
pub data Variable { owner: Owner, number: Int }

// What builds a type from its parts. A function's two parts are what it takes and what it returns.
pub type Former = function | list | tuple | named(Text)

pub type Type = variable(Variable) | built(Former, List<Type>)

pub fn named(name: Str) -> Type { :built(:named(name), []) }

// A tuple of one thing is just that thing.
pub fn tuple(parts: [Type]) -> Type {
  if parts is [only] { only } else { :built(:tuple, parts) }
}

// A function of several arguments takes the first, and returns a function of the rest.
pub fn function(arguments: [Type], returned: Type) -> Type {
  claim result == curried(arguments, returned)

  var whole = copy returned
  for argument in reverse arguments { whole = :built(:function, [argument, whole]) }
  whole
}

pub fn Type.arguments(self) -> List<Type> {
  claim curried(result, final_result(self)) == self

  :built(:function, [first, rest]) = self else return []
  [first] + rest.arguments()
}

// What's left once every argument has been given.
pub fn Type.returned(self) -> Type {
  claim result == final_result(self)

  if self is :built(:function, [_, rest]) { rest.returned() } else { self }
}

// This type and every type inside it, from left to right.
pub fn Type.nested(self) -> List<Type> {
  claim every variable: Variable { result.has(:variable(variable)) == occurs(variable, self) }

  :built(_, parts) = self else return [self]
  [self] + parts.flat_map(part => part.nested())
}

// How many variables, names, lists, tuples and arrows it has.
pub fn Type.size(self) -> Int {
  claim result == weight(self)

  if self is :built(_, parts) { 1 + parts.sum(part => part.size()) } else { 1 }
}

// Each variable once, in the order that they first appear.
pub fn Type.variables(self) -> List<Variable> {
  claim every variable: Variable { result.has(variable) == occurs(variable, self) }
  claim every later in 0..result.size {
    every earlier in 0..later { result[earlier] != result[later] }
  }

  var found = List<Variable>()
  all = @nested()
  for at, inner in all {
    invariant every known: Variable { found.has(known) == all[..at].has(:variable(known)) }

    if inner is :variable(variable) and not found.has(variable) { found.push(variable) }
  }

  found
}

// New variables count on from here, so that they're none of this type's, and come after them all.
pub fn Type.next_number(self) -> Int {
  match self {
    :variable(variable) => variable.number + 1
    :built(_, parts) => parts.map(part => part.next_number()).max() else 0
  }
}
