// What "exact" and "more general" mean, in terms of the types alone. None of this is compiled.
import ./lemmas { respects, solves }
import ./replacing { Replacement, applied, occurs }
import ./types { Type, Variable }
import ./unification { spares_hers }

pub spec fn keeps_her_variables(steps: [Replacement]) -> Bool {
  every variable: Variable {
    if variable.owner == :person { applied(:variable(variable), steps) == :variable(variable) }
  }
}

// Each of the function's variables stays a variable, and no two of them become one.
pub spec fn only_renames(steps: [Replacement], offered: Type) -> Bool {
  every variable: Variable {
    if occurs(variable, offered) {
      applied(:variable(variable), steps) is :variable(_) and every other: Variable {
        if occurs(other, offered) and other != variable {
          not solves(steps, :variable(variable), :variable(other))
        }
      }
    }
  }
}

// The function can do all that she asked.
pub spec fn covers(steps: [Replacement], wanted: Type, offered: Type) -> Bool {
  solves(steps, wanted, offered) and keeps_her_variables(steps)
}

// The function's type is hers, apart from the variables' names and what fills her blanks.
pub spec fn is_exact(steps: [Replacement], wanted: Type, offered: Type) -> Bool {
  covers(steps, wanted, offered) and only_renames(steps, offered)
}

// Every solution respects unification's steps, so if those do more than rename, all of them do.
pub proof fn specializing_is_forced(steps: [Replacement], solution: [Replacement], offered: Type) {
  require respects(solution, steps) and only_renames(solution, offered)
  claim only_renames(steps, offered)

  prove every variable: Variable {
    solves(solution, applied(:variable(variable), steps), :variable(variable))
  } by {
    lemmas.respected_steps_change_nothing(:variable(variable), steps, solution)
  }

  prove every variable: Variable {
    if occurs(variable, offered) { applied(:variable(variable), steps) is :variable(_) }
  } by {
    stays_built(applied(:variable(variable), steps), solution)
  }
}

// Likewise, if a step replaces one of her variables, no solution can keep them all.
pub proof fn narrowing_is_forced(steps: [Replacement], solution: [Replacement]) {
  require respects(solution, steps) and keeps_her_variables(solution)
  require every step in steps { spares_hers(step) }
  claim every step in steps { step.variable.owner != :person } by {
    stays_built(step.value, solution)
  }
}

proof fn stays_built(whole: Type, steps: [Replacement]) {
  claim if whole is :built(_, _) { applied(whole, steps) is :built(_, _) }
}
