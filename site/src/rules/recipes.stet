// Whether two functions do the job together, when they're called in one particular way.
import ./arrangements
import ./fits
import ./library { Entry }
import ./replacing { Replacement, apply }
import ./tokens
import ./types { Type, Variable }
import ./unification { unify }

// Where her arguments go, by their positions, in `outer before (inner inside) after`.
pub data Call { before: List<Int>, inside: List<Int>, after: List<Int> }

// The type of the argument that the inner function makes, as the library writes it.
pub fn Call.place(self, outer: Type) -> Type { outer.arguments()[@before.size] }

// The types that the outer function and the inner one need, in order to be called this way.
pub fn Call.wanted(self, query: Type, outer: Type) -> (Type, Type) {
  (hers, place) = (query.arguments(), @place(outer))
  taken = @before.map(at => hers[at]) + [place] + @after.map(at => hers[at])
  (types.function(taken, query.returned()), types.function(@inside.map(at => hers[at]), place))
}

// `passed` is the type that goes from the inner function to the outer one.
pub type Recipe {
  pub readonly query: Type,
  pub readonly outer: Entry,
  pub readonly inner: Entry,
  pub readonly call: Call,
  pub readonly replacements: List<Replacement>,
  pub readonly passed: Type,
}

// No two recipes for one type have the same title.
pub fn Recipe.title(self) -> Text { "{@outer.full_name()} with {@inner.full_name()}" }

pub fn Recipe.inner_type(self) -> Type { set_apart(@inner.type) }

// Gives the inner function variables of its own, even if it's the outer one too. No variable that's
// read from a signature has so high a number.
pub fn set_apart(whole: Type) -> Type {
  match whole {
    :variable(variable) =>
      :variable(Variable { ..variable, number: variable.number + tokens.max_tokens })
    :built(former, parts) => :built(former, parts.map(part => set_apart(part)))
  }
}

pub fn attempt(query: Type, outer: Entry, inner: Entry, call: Call) -> Recipe? {
  (for_outer, for_inner) = call.wanted(query, outer.type)
  wanted: Type = :built(:tuple, [for_outer, for_inner])
  offered: Type = :built(:tuple, [outer.type, set_apart(inner.type)])
  found = unify(wanted, offered)
  if found.conflict is not none or found.steps.any(step => step.variable.owner == :person) {
    return none
  }

  replacements = replacements_in(:built(:tuple, [wanted, offered]), found.steps)
  passed = apply(call.place(outer.type), found.steps)
  Recipe { query, outer, inner, call, replacements, passed }
}

// What each variable stands for in the end: the outer function's, the inner's and then her blanks.
fn replacements_in(whole: Type, steps: [Replacement]) -> List<Replacement> {
  whole.variables()
    .sorted_by(variable => (variable.owner != :library, variable.number))
    .map(variable => Replacement { variable, value: apply(:variable(variable), steps) })
    .filter(replacement => replacement.value != :variable(replacement.variable))
}

// Lower is better. A function that takes anything fits almost anywhere, and is seldom what she
// means, so its recipes come last. Then smaller replacements win, and then less movement.
pub fn Recipe.rank(self) -> (Bool, Int, Int) {
  movement = arrangements.crossings_in([@call.before, @call.inside, @call.after])
  (takes_anything(@outer) or takes_anything(@inner), fits.replaced_size(@replacements), movement)
}

fn takes_anything(entry: Entry) -> Bool {
  entry.type.arguments().all(argument => argument is :variable(_))
}
