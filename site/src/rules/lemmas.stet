// The facts about replacement that the proof of unification stands on. None of this is compiled.
import ./replacing { Replacement, applied, filled_in, occurs, replaced }
import ./types { Former, Type, Variable }

pub spec fn weight(whole: Type) -> Int {
  claim result >= 1

  match whole {
    :variable(_) => 1
    :built(_, parts) => 1 + parts.sum(part => weight(part))
  }
}

// The type that takes these arguments, one after another, and then gives `returned`.
pub spec fn curried(arguments: [Type], returned: Type) -> Type {
  first = arguments.first() else return returned
  :built(:function, [first, curried(arguments[1..], returned)])
}

pub spec fn final_result(whole: Type) -> Type {
  if whole is :built(:function, [_, rest]) { final_result(rest) } else { whole }
}

pub spec fn solves(solution: [Replacement], left: Type, right: Type) -> Bool {
  applied(left, solution) == applied(right, solution)
}

// The solution already treats each step's variable and value as one type.
pub spec fn respects(solution: [Replacement], steps: [Replacement]) -> Bool {
  every step in steps { solves(solution, :variable(step.variable), step.value) }
}

pub proof fn absent_changes_nothing(whole: Type, step: Replacement) {
  require not occurs(step.variable, whole)
  claim replaced(whole, step) == whole

  if whole is :built(_, parts) {
    prove every part in parts { replaced(part, step) == part } by {
      absent_changes_nothing(part, step)
    }
  }
}

pub proof fn applies_in_turn(whole: Type, first: [Replacement], second: [Replacement]) {
  claim applied(whole, first + second) == applied(applied(whole, first), second)

  if second.size > 0 { applies_in_turn(whole, first, second[..second.size - 1]) }
}

pub proof fn applies_to_parts(former: Former, parts: List<Type>, steps: [Replacement]) {
  claim applied(:built(former, parts), steps)
    == :built(former, parts.map(part => applied(part, steps)))

  if steps.size > 0 { applies_to_parts(former, parts, steps[..steps.size - 1]) }
}

pub proof fn respected_steps_change_nothing(
  whole: Type,
  steps: [Replacement],
  solution: [Replacement],
) {
  require respects(solution, steps)
  claim solves(solution, applied(whole, steps), whole)

  if steps.last() is some(last) {
    earlier = steps[..steps.size - 1]
    respected_steps_change_nothing(whole, earlier, solution)
    respected_step_changes_nothing(applied(whole, earlier), last, solution)
  }
}

proof fn respected_step_changes_nothing(whole: Type, step: Replacement, solution: [Replacement]) {
  require solves(solution, :variable(step.variable), step.value)
  claim solves(solution, replaced(whole, step), whole)

  if whole is :built(former, parts) {
    prove every part in parts { solves(solution, replaced(part, step), part) } by {
      respected_step_changes_nothing(part, step, solution)
    }

    applies_to_parts(former, parts, solution)
    applies_to_parts(former, parts.map(part => replaced(part, step)), solution)
  }
}

// Whatever is replaced, a type stays larger than a variable inside it, so the two are never equal.
pub proof fn outweighs_its_variable(whole: Type, variable: Variable, solution: [Replacement]) {
  require occurs(variable, whole)
  claim whole == :variable(variable)
    or weight(applied(whole, solution)) > weight(applied(:variable(variable), solution))

  if whole is :built(former, parts)
      and parts.find_where(part => occurs(variable, part)) is some(at) {
    outweighs_its_variable(parts[at], variable, solution)
    applies_to_parts(former, parts, solution)
  }
}

// Each variable is either left alone, or stands for a type that it doesn't appear in.
pub spec fn has_no_cycle(steps: [Replacement]) -> Bool {
  every variable: Variable {
    value = applied(:variable(variable), steps)
    value == :variable(variable) or not occurs(variable, value)
  }
}

// Steps that respect themselves do nothing the second time, but a cycle would go on growing.
pub proof fn rules_out_cycles(steps: [Replacement]) {
  require respects(steps, steps)
  claim has_no_cycle(steps)

  prove every variable: Variable {
    value = applied(:variable(variable), steps)
    value == :variable(variable) or not occurs(variable, value)
  } by {
    respected_steps_change_nothing(:variable(variable), steps, steps)
    if occurs(variable, applied(:variable(variable), steps)) {
      outweighs_its_variable(applied(:variable(variable), steps), variable, steps)
    }
  }
}

pub proof fn unnamed_is_kept(variable: Variable, steps: [Replacement]) {
  require every step in steps { step.variable != variable }
  claim applied(:variable(variable), steps) == :variable(variable)
}

pub proof fn variables_decide_the_whole(whole: Type, shown: [Replacement], steps: [Replacement]) {
  require every each in shown { each.value == applied(:variable(each.variable), steps) }
  require every variable: Variable {
    if occurs(variable, whole) and applied(:variable(variable), steps) != :variable(variable) {
      any each in shown { each.variable == variable }
    }
  }

  claim filled_in(whole, shown) == applied(whole, steps)

  if whole is :built(former, parts) {
    prove every part in parts { filled_in(part, shown) == applied(part, steps) } by {
      variables_decide_the_whole(part, shown, steps)
    }

    applies_to_parts(former, parts, steps)
  }
}

pub proof fn fills_each_argument(arguments: [Type], returned: Type, shown: [Replacement]) {
  claim filled_in(curried(arguments, returned), shown)
    == curried(arguments.map(argument => filled_in(argument, shown)), filled_in(returned, shown))

  if arguments.size > 0 { fills_each_argument(arguments[1..], returned, shown) }
}
