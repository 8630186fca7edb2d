// What "exact" and "more general" mean, in terms of the types alone. None of this is compiled.
import ./lemmas { respects, solves }
import ./replacing { Replacement, applied, occurs }
import ./types { Type, Variable }
import ./unification { spares_hers }

pub spec fn keeps_her_variables(replacements: [Replacement]) -> Bool {
  every variable: Variable {
    if variable.owner == :person {
      applied(:variable(variable), replacements) == :variable(variable)
    }
  }
}

// Each of the function's variables stays a variable, and no two of them become one.
pub spec fn only_renames(replacements: [Replacement], offered: Type) -> Bool {
  every variable: Variable {
    if occurs(variable, offered) {
      applied(:variable(variable), replacements) is :variable(_) and every other: Variable {
        if occurs(other, offered) and other != variable {
          not solves(replacements, :variable(variable), :variable(other))
        }
      }
    }
  }
}

// The function can do all that she asked.
pub spec fn covers(replacements: [Replacement], wanted: Type, offered: Type) -> Bool {
  solves(replacements, wanted, offered) and keeps_her_variables(replacements)
}

// The function's type is hers, apart from the variables' names and what fills her blanks.
pub spec fn is_exact(replacements: [Replacement], wanted: Type, offered: Type) -> Bool {
  covers(replacements, wanted, offered) and only_renames(replacements, offered)
}

// Every solution respects unification's replacements, so if those do more than rename, all of them
// do.
pub proof fn specializing_is_forced(
  replacements: [Replacement],
  solution: [Replacement],
  offered: Type,
) {
  require respects(solution, replacements) and only_renames(solution, offered)
  claim only_renames(replacements, offered)

  prove every variable: Variable {
    solves(solution, applied(:variable(variable), replacements), :variable(variable))
  } by {
    lemmas.respected_replacements_change_nothing(:variable(variable), replacements, solution)
  }

  prove every variable: Variable {
    if occurs(variable, offered) { applied(:variable(variable), replacements) is :variable(_) }
  } by {
    stays_built(applied(:variable(variable), replacements), solution)
  }
}

// Likewise, if they replace one of her variables, no solution can keep them all.
pub proof fn narrowing_is_forced(replacements: [Replacement], solution: [Replacement]) {
  require respects(solution, replacements) and keeps_her_variables(solution)
  require every replacement in replacements { spares_hers(replacement) }
  claim every replacement in replacements { replacement.variable.owner != :person } by {
    stays_built(replacement.value, solution)
  }
}

proof fn stays_built(whole: Type, replacements: [Replacement]) {
  claim if whole is :built(_, _) { applied(whole, replacements) is :built(_, _) }
}
