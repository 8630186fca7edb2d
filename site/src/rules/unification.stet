// Unification finds replacements for variables that make two types the same.
import ./lemmas { has_no_cycle, respects, solves }
import ./replacing { Replacement, apply, contains }
import ./types { Type, Variable }

// Two types are built differently, or a variable would have to stand for a type that contains it.
pub type Conflict = clash(Type, Type) | cycle(Variable, Type)

// The replacements are in the order that they were found, and lead up to the conflict if any.
pub data Unification { replacements: List<Replacement> = [], conflict: Conflict? = none }

pub fn unify(left: Type, right: Type) -> Unification {
  // Without a conflict, one type for each variable makes the two sides the same.
  claim if result.conflict is none { solves(result.replacements, left, right) }

  // And no variable stands for a type that contains it.
  claim if result.conflict is none { has_no_cycle(result.replacements) }

  // If anything could make them the same, there's no conflict, and nothing is replaced needlessly.
  claim every solution: List<Replacement> {
    if solves(solution, left, right) { allows(result, solution) }
  }

  claim every replacement in result.replacements { spares_hers(replacement) }

  found = unify_types(left, right)
  prove if found.conflict is none { has_no_cycle(found.replacements) } by {
    lemmas.rules_out_cycles(found.replacements)
  }

  found
}

spec fn allows(found: Unification, solution: [Replacement]) -> Bool {
  found.conflict is none and respects(solution, found.replacements)
}

// One of her variables never gives way to a blank or to a function's variable.
pub spec fn spares_hers(replacement: Replacement) -> Bool {
  if replacement.variable.owner == :person and replacement.value is :variable(other) {
    other.owner == :person and other != replacement.variable
  } else {
    true
  }
}

fn unify_types(left: Type, right: Type) -> Unification {
  claim every replacement in result.replacements { spares_hers(replacement) }
  claim if result.conflict is none { solves(result.replacements, left, right) }
  claim every solution: List<Replacement> {
    if solves(solution, left, right) { allows(result, solution) }
  }

  match (left, right) {
    (:variable(first), :variable(second)) => if gives_way(first, second) {
      replace_with(first, right)
    } else {
      replace_with(second, left)
    }
    (:variable(variable), _) => replace_with(variable, right)
    (_, :variable(variable)) => replace_with(variable, left)
    (:built(former, lefts), :built(other_former, rights)) => {
      // Two built types can be made the same just if they're built alike and their parts can be.
      prove every replacements: List<Replacement> {
        solves(replacements, left, right)
          == (former == other_former
            and lefts.size == rights.size
            and solves_parts(replacements, lefts, rights, lefts.size))
      } by {
        lemmas.applies_to_parts(former, lefts, replacements)
        lemmas.applies_to_parts(other_former, rights, replacements)
      }

      if former != other_former or lefts.size != rights.size {
        return Unification { conflict: :clash(left, right) }
      }

      unify_parts(lefts, rights)
    }
  }
}

spec fn solves_parts(solution: [Replacement], lefts: [Type], rights: [Type], count: Int) -> Bool {
  require count <= lefts.size and count <= rights.size

  every at in 0..count { solves(solution, lefts[at], rights[at]) }
}

// When two variables meet, the person's is kept, so hers are only replaced when they have to be.
fn gives_way(first: Variable, second: Variable) -> Bool { Int(first.owner) > Int(second.owner) }

fn replace_with(variable: Variable, value: Type) -> Unification {
  claim every made in result.replacements {
    made == Replacement { variable, value } and value != :variable(variable)
  }

  claim if result.conflict is none { solves(result.replacements, :variable(variable), value) }
  claim every solution: List<Replacement> {
    if solves(solution, :variable(variable), value) { allows(result, solution) }
  }

  if value == :variable(variable) { return Unification {} }
  if contains(value, variable) {
    prove every solution: List<Replacement> {
      not solves(solution, :variable(variable), value)
    } by {
      lemmas.outweighs_its_variable(value, variable, solution)
    }

    return Unification { conflict: :cycle(variable, value) }
  }

  replacement = Replacement { variable, value }
  proof lemmas.absent_changes_nothing(value, replacement)
  Unification { replacements: [replacement] }
}

// Each pair of parts is unified with the earlier pairs' replacements already made.
fn unify_parts(lefts: [Type], rights: [Type]) -> Unification {
  proved require lefts.size == rights.size
  claim every replacement in result.replacements { spares_hers(replacement) }
  claim if result.conflict is none { solves_parts(result.replacements, lefts, rights, lefts.size) }
  claim every solution: List<Replacement> {
    if solves_parts(solution, lefts, rights, lefts.size) { allows(result, solution) }
  }

  var replacements = List<Replacement>()
  for at, left in lefts {
    invariant solves_parts(replacements, lefts, rights, at)
    invariant every solution: List<Replacement> {
      if solves_parts(solution, lefts, rights, lefts.size) { respects(solution, replacements) }
    }

    found = unify_types(apply(left, replacements), apply(rights[at], replacements))
    prove every solution: List<Replacement> {
      if solves_parts(solution, lefts, rights, lefts.size) { allows(found, solution) }
    } by {
      lemmas.respected_replacements_change_nothing(left, replacements, solution)
      lemmas.respected_replacements_change_nothing(rights[at], replacements, solution)
    }

    // Later replacements change both sides alike, so the pairs that were the same stay the same.
    prove every done in 0..=at {
      if found.conflict is none {
        solves(replacements + found.replacements, lefts[done], rights[done])
      }
    } by {
      lemmas.applies_in_turn(lefts[done], replacements, found.replacements)

      // The prover can find this half by itself, but the argument needs both.
      lemmas.applies_in_turn(rights[done], replacements, found.replacements)
    }

    replacements.extend(found.replacements)
    if found.conflict is some(conflict) { return Unification { replacements, conflict } }
  }

  Unification { replacements }
}
