// One recipe: whether two functions do the job together, when they're called in one particular way.
import ./arrangements
import ./fits
import ./lemmas { curried, weight }
import ./library { Entry }
import ./replacing { Replacement, apply, filled_in, occurs }
import ./types { Type, Variable }
import ./unification { unify }

// Where her arguments go, by their positions, in `outer before (inner inside) after`.
pub data Call { before: List<Int>, inside: List<Int>, after: List<Int> }

pub spec fn uses_each_once(call: Call, her_count: Int) -> Bool {
  is_permutation(call.before + call.inside + call.after, range_list(0, her_count))
}

// The type of the argument that the inner function makes, as the library writes it.
pub fn Call.place(self, outer: Type) -> Type { outer.arguments()[@before.size] }

// The types that the outer function and the inner one need, in order to be called this way.
pub fn Call.wanted(self, her_type: Type, outer: Type) -> (Type, Type) {
  (hers, place) = (her_type.arguments(), @place(outer))
  taken = @before.map(at => hers[at]) + [place] + @after.map(at => hers[at])
  (types.function(taken, her_type.returned()), types.function(@inside.map(at => hers[at]), place))
}

// `passed` is the type that goes from the inner function to the outer one.
pub type Recipe {
  pub readonly her_type: Type,
  pub readonly outer: Entry,
  pub readonly inner: Entry,
  pub readonly call: Call,
  pub readonly shown_replacements: List<Replacement>,
  pub readonly passed: Type,
}
  claim uses_each_once(@call, @her_type.arguments().size)
  // With the replacements that she's shown, the inner function takes what it's given, and makes
  // what's passed. The outer takes that among her other arguments, and returns her result.
  claim filled_in(set_apart(@inner.type, @outer.type.next_number()), @shown_replacements)
    == curried(types_at(@call.inside, @her_type, @shown_replacements), @passed)
  claim filled_in(@outer.type, @shown_replacements) == curried(
    types_at(@call.before, @her_type, @shown_replacements)
      + [@passed]
      + types_at(@call.after, @her_type, @shown_replacements),
    filled_in(@her_type.returned(), @shown_replacements),
  )
  // Her variables are never replaced. Any other stands for one type, which doesn't contain it.
  claim every shown in @shown_replacements {
    shown.variable.owner != :person
      and filled_in(:variable(shown.variable), @shown_replacements) == shown.value
      and not occurs(shown.variable, shown.value)
  }

spec fn types_at(positions: [Int], her_type: Type, shown: [Replacement]) -> [Type] {
  positions.map(at => filled_in(her_type.arguments()[at], shown))
}

// No two recipes for one type have the same title.
pub fn Recipe.title(self) -> Text { "{@outer.full_name()} with {@inner.full_name()}" }

pub fn Recipe.inner_type(self) -> Type { set_apart(@inner.type, @outer.type.next_number()) }

// Gives the inner function variables of its own, even if it's the outer one too, by numbering them
// from `first`.
pub fn set_apart(whole: Type, first: Int) -> Type {
  claim is_renumbered(whole, result, first)

  match whole {
    :variable(variable) => :variable(Variable { ..variable, number: first + variable.number })
    :built(former, parts) => :built(former, parts.map(part => set_apart(part, first)))
  }
}

// The same type, but for every variable's number going up by one amount.
spec fn is_renumbered(before: Type, after: Type, amount: Int) -> Bool {
  match (before, after) {
    (:variable(first), :variable(second)) =>
      second.owner == first.owner and second.number == first.number + amount
    (:built(former, parts), :built(other_former, others)) => former == other_former
      and parts.size == others.size
      and every at in 0..parts.size { is_renumbered(parts[at], others[at], amount) }
    else => false
  }
}

pub fn attempt(her_type: Type, outer: Entry, inner: Entry, call: Call) -> Recipe? {
  proved require uses_each_once(call, her_type.arguments().size)
  claim if result is some(recipe) {
    recipe.her_type == her_type
      and recipe.outer == outer
      and recipe.inner == inner
      and recipe.call == call
  }

  (for_outer, for_inner) = call.wanted(her_type, outer.type)
  spec needed = (for_outer, for_inner)
  first = outer.type.next_number()
  wanted: Type = :built(:tuple, [for_outer, for_inner])
  offered: Type = :built(:tuple, [outer.type, set_apart(inner.type, first)])
  found = unify(wanted, offered)
  if found.conflict is not none
      or found.replacements.any(replacement => replacement.variable.owner == :person) {
    return none
  }

  place = call.place(outer.type)
  shown_replacements = fits.shown_for([offered, wanted, place], found.replacements)
  passed = apply(place, found.replacements)

  // The replacements that are shown make each function's type the one that the call needs.
  prove filled_in(needed.0, shown_replacements) == filled_in(outer.type, shown_replacements)
  prove filled_in(needed.1, shown_replacements)
    == filled_in(set_apart(inner.type, first), shown_replacements)
  prove every shown in shown_replacements { shown.variable.owner != :person } by {
    if shown.variable.owner == :person {
      lemmas.unnamed_is_kept(shown.variable, found.replacements)
    }
  }

  // Filling in a whole type is filling in each argument, which is how a Recipe's claims put it.
  spec hers = her_type.arguments()
  proof lemmas.fills_each_argument(call.inside.map(at => hers[at]), place, shown_replacements)
  proof lemmas.fills_each_argument(
    call.before.map(at => hers[at]) + [place] + call.after.map(at => hers[at]),
    her_type.returned(),
    shown_replacements,
  )
  Recipe { her_type, outer, inner, call, shown_replacements, passed }
}

// Lower is better. A function that takes anything fits almost anywhere, and is seldom what she
// means, so its recipes come last. Then smaller replacements win, and then less movement.
pub fn Recipe.rank(self) -> (Bool, Int, Int) {
  claim result.0 == any entry in [@outer, @inner] {
    every argument in entry.type.arguments() { argument is :variable(_) }
  }

  claim result.1 == @shown_replacements.sum(shown => if shown.variable.owner == :blank {
    0
  } else {
    weight(shown.value)
  })

  claim result.2 == arrangements.crossed_pairs([@call.before, @call.inside, @call.after])

  movement = arrangements.crossings([@call.before, @call.inside, @call.after])
  (
    takes_anything(@outer) or takes_anything(@inner),
    fits.replaced_size(@shown_replacements),
    movement,
  )
}

fn takes_anything(entry: Entry) -> Bool {
  entry.type.arguments().all(argument => argument is :variable(_))
}
