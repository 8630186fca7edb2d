// The facts about replacement that the proof of unification stands on. None of this is compiled.
import ./replacing { Replacement, applied, filled_in, occurs, replaced }
import ./types { Former, Type, Variable }

pub spec fn weight(whole: Type) -> Int {
  claim result >= 1

  match whole {
    :variable(_) => 1
    :built(_, parts) => 1 + parts.sum(part => weight(part))
  }
}

// The type that takes these arguments, one after another, and then gives `returned`.
pub spec fn curried(arguments: [Type], returned: Type) -> Type {
  first = arguments.first() else return returned
  :built(:function, [first, curried(arguments[1..], returned)])
}

pub spec fn final_result(whole: Type) -> Type {
  if whole is :built(:function, [_, rest]) { final_result(rest) } else { whole }
}

pub spec fn solves(solution: [Replacement], left: Type, right: Type) -> Bool {
  applied(left, solution) == applied(right, solution)
}

// The solution already treats each replacement's variable and value as one type.
pub spec fn respects(solution: [Replacement], replacements: [Replacement]) -> Bool {
  every replacement in replacements {
    solves(solution, :variable(replacement.variable), replacement.value)
  }
}

pub proof fn absent_changes_nothing(whole: Type, replacement: Replacement) {
  require not occurs(replacement.variable, whole)
  claim replaced(whole, replacement) == whole

  if whole is :built(_, parts) {
    prove every part in parts { replaced(part, replacement) == part } by {
      absent_changes_nothing(part, replacement)
    }
  }
}

pub proof fn applies_in_turn(whole: Type, first: [Replacement], second: [Replacement]) {
  claim applied(whole, first + second) == applied(applied(whole, first), second)

  if second.size > 0 { applies_in_turn(whole, first, second[..second.size - 1]) }
}

pub proof fn applies_to_parts(former: Former, parts: List<Type>, replacements: [Replacement]) {
  claim applied(:built(former, parts), replacements)
    == :built(former, parts.map(part => applied(part, replacements)))

  if replacements.size > 0 {
    applies_to_parts(former, parts, replacements[..replacements.size - 1])
  }
}

pub proof fn respected_replacements_change_nothing(
  whole: Type,
  replacements: [Replacement],
  solution: [Replacement],
) {
  require respects(solution, replacements)
  claim solves(solution, applied(whole, replacements), whole)

  if replacements.last() is some(last) {
    earlier = replacements[..replacements.size - 1]
    respected_replacements_change_nothing(whole, earlier, solution)
    respected_replacement_changes_nothing(applied(whole, earlier), last, solution)
  }
}

proof fn respected_replacement_changes_nothing(
  whole: Type,
  replacement: Replacement,
  solution: [Replacement],
) {
  require solves(solution, :variable(replacement.variable), replacement.value)
  claim solves(solution, replaced(whole, replacement), whole)

  if whole is :built(former, parts) {
    prove every part in parts { solves(solution, replaced(part, replacement), part) } by {
      respected_replacement_changes_nothing(part, replacement, solution)
    }

    applies_to_parts(former, parts, solution)
    applies_to_parts(former, parts.map(part => replaced(part, replacement)), solution)
  }
}

// Whatever is replaced, a type stays larger than a variable inside it, so the two are never equal.
pub proof fn outweighs_its_variable(whole: Type, variable: Variable, solution: [Replacement]) {
  require occurs(variable, whole)
  claim whole == :variable(variable)
    or weight(applied(whole, solution)) > weight(applied(:variable(variable), solution))

  if whole is :built(former, parts)
      and parts.find_where(part => occurs(variable, part)) is some(at) {
    outweighs_its_variable(parts[at], variable, solution)
    applies_to_parts(former, parts, solution)
  }
}

// Each variable is either left alone, or stands for a type that it doesn't appear in.
pub spec fn has_no_cycle(replacements: [Replacement]) -> Bool {
  every variable: Variable {
    value = applied(:variable(variable), replacements)
    value == :variable(variable) or not occurs(variable, value)
  }
}

// Replacements that respect themselves do nothing the second time, but a cycle would go on growing.
pub proof fn rules_out_cycles(replacements: [Replacement]) {
  require respects(replacements, replacements)
  claim has_no_cycle(replacements)

  prove every variable: Variable {
    value = applied(:variable(variable), replacements)
    value == :variable(variable) or not occurs(variable, value)
  } by {
    respected_replacements_change_nothing(:variable(variable), replacements, replacements)
    if occurs(variable, applied(:variable(variable), replacements)) {
      outweighs_its_variable(applied(:variable(variable), replacements), variable, replacements)
    }
  }
}

pub proof fn unnamed_is_kept(variable: Variable, replacements: [Replacement]) {
  require every replacement in replacements { replacement.variable != variable }
  claim applied(:variable(variable), replacements) == :variable(variable)
}

pub proof fn variables_decide_the_whole(
  whole: Type,
  shown: [Replacement],
  replacements: [Replacement],
) {
  require every each in shown {
    each.value == applied(:variable(each.variable), replacements)
  }

  require every variable: Variable {
    if occurs(variable, whole)
        and applied(:variable(variable), replacements) != :variable(variable) {
      any each in shown { each.variable == variable }
    }
  }

  claim filled_in(whole, shown) == applied(whole, replacements)

  if whole is :built(former, parts) {
    prove every part in parts { filled_in(part, shown) == applied(part, replacements) } by {
      variables_decide_the_whole(part, shown, replacements)
    }

    applies_to_parts(former, parts, replacements)
  }
}

pub proof fn fills_each_argument(arguments: [Type], returned: Type, shown: [Replacement]) {
  claim filled_in(curried(arguments, returned), shown)
    == curried(arguments.map(argument => filled_in(argument, shown)), filled_in(returned, shown))

  if arguments.size > 0 { fills_each_argument(arguments[1..], returned, shown) }
}
