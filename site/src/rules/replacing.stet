// Replacing variables with types. The spec functions say what that means, and the code is proved
// to agree with them.
import ./types { Type, Variable }

pub data Replacement { variable: Variable, value: Type }

pub spec fn occurs(variable: Variable, whole: Type) -> Bool {
  match whole {
    :variable(other) => other == variable
    :built(_, parts) => parts.count(part => occurs(variable, part)) > 0
  }
}

// Every occurrence of the variable gets the same type.
pub spec fn replaced(whole: Type, replacement: Replacement) -> Type {
  match whole {
    :variable(variable) => if variable == replacement.variable { replacement.value } else { whole }
    :built(former, parts) => :built(former, parts.map(part => replaced(part, replacement)))
  }
}

// The replacements are made one after another.
pub spec fn applied(whole: Type, replacements: [Replacement]) -> Type {
  last = replacements.last() else return whole
  replaced(applied(whole, replacements[..replacements.size - 1]), last)
}

// Those that are shown are all made at once, as a person would who read them off the page.
pub spec fn filled_in(whole: Type, shown: [Replacement]) -> Type {
  match whole {
    :variable(variable) => shown.first_where(each => each.variable == variable)?.value else whole
    :built(former, parts) => :built(former, parts.map(part => filled_in(part, shown)))
  }
}

pub fn contains(whole: Type, variable: Variable) -> Bool {
  claim result == occurs(variable, whole)

  match whole {
    :variable(other) => other == variable
    :built(_, parts) => parts.any(part => contains(part, variable))
  }
}

fn apply_one(whole: Type, replacement: Replacement) -> Type {
  claim result == replaced(whole, replacement)

  match whole {
    :variable(variable) => if variable == replacement.variable {
      copy replacement.value
    } else {
      whole
    }
    :built(former, parts) => :built(former, parts.map(part => apply_one(part, replacement)))
  }
}

pub fn apply(whole: Type, replacements: [Replacement]) -> Type {
  claim result == applied(whole, replacements)

  var changed = copy whole
  for replacement in replacements { changed = apply_one(changed, replacement) }

  changed
}
