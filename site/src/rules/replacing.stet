// Replacing variables with types. The spec functions say what that means, and the code is proved
// to agree with them.
import ./types { Former, Type, Variable }

pub data Replacement { variable: Variable, value: Type }

pub spec fn occurs(variable: Variable, whole: Type) -> Bool {
  match whole {
    :variable(other) => other == variable
    :built(_, parts) => parts.count(part => occurs(variable, part)) > 0
  }
}

// Every occurrence of the variable gets the same type.
pub spec fn replaced(whole: Type, step: Replacement) -> Type {
  match whole {
    :variable(variable) => if variable == step.variable { step.value } else { whole }
    :built(former, parts) => :built(former, parts.map(part => replaced(part, step)))
  }
}

// The steps are made one after another.
pub spec fn applied(whole: Type, steps: [Replacement]) -> Type {
  last = steps.last() else return whole
  replaced(applied(whole, steps[..steps.size - 1]), last)
}

// The replacements are all made at once, as a person would who read them off the page.
pub spec fn filled_in(whole: Type, shown: [Replacement]) -> Type {
  match whole {
    :variable(variable) => shown.first_where(each => each.variable == variable)?.value else whole
    :built(former, parts) => :built(former, parts.map(part => filled_in(part, shown)))
  }
}

pub fn contains(whole: Type, variable: Variable) -> Bool {
  claim result == occurs(variable, whole)

  match whole {
    :variable(other) => other == variable
    :built(_, parts) => parts.any(part => contains(part, variable))
  }
}

fn apply_one(whole: Type, step: Replacement) -> Type {
  claim result == replaced(whole, step)

  match whole {
    :variable(variable) => if variable == step.variable { copy step.value } else { whole }
    :built(former, parts) => :built(former, parts.map(part => apply_one(part, step)))
  }
}

pub fn apply(whole: Type, steps: [Replacement]) -> Type {
  claim result == applied(whole, steps)

  var changed = copy whole
  for step in steps { changed = apply_one(changed, step) }

  changed
}
