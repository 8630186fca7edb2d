// Chooses the form of her type that the steps go through, whether or not the function fits.
import ./arrangements { Arrangement }
import ./fits { Group }
import ./library { Entry }
import ./types { Type }
import ./unification { unify }

// There's no group if the function doesn't fit. `wanted` is her type, after any arrangement.
// `is_miscounted` says that no arrangement has as many arguments as the function.
pub data Explanation {
  group: Group? = none,
  arrangement: Arrangement? = none,
  wanted: Type,
  is_miscounted: Bool = false,
}

pub fn explain(query: Type, entry: Entry) -> Explanation {
  // The heading and the steps both say that it doesn't fit just when the search leaves it out.
  spec is_found = fits.best(query, entry) is not none
  claim (result.group is not none) == is_found
  claim (unify(result.wanted, entry.type).conflict is none) == is_found

  fit = fits.best(query, entry) else return Explanation { wanted: query }
  Explanation { group: fit.group(), arrangement: fit.arrangement, wanted: fit.wanted }
}
