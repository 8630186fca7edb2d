// Chooses the form of her type that the steps start from, whether or not the function fits.
import ./arrangements { Arrangement }
import ./fits { Group }
import ./library { Entry }
import ./types { Type }
import ./unification { unify }

// There's no group if the function doesn't fit. `wanted` is her type, after any arrangement.
// `is_miscounted` says that no arrangement has as many arguments as the function.
pub data Start {
  group: Group? = none,
  arrangement: Arrangement? = none,
  wanted: Type,
  is_miscounted: Bool = false,
}

pub fn choose(her_type: Type, entry: Entry) -> Start {
  // The heading and the steps both say that it doesn't fit just when the search leaves it out.
  spec is_found = fits.best(her_type, entry) is not none
  claim (result.group is not none) == is_found
  claim (unify(result.wanted, entry.type).conflict is none) == is_found

  fit = fits.best(her_type, entry) else return nearest_miss(her_type, entry.type)
  Start { group: fit.group(), arrangement: fit.arrangement, wanted: fit.wanted }
}

// The search forgives any of these arrangements, so the nearest shows what's really in the way.
fn nearest_miss(her_type: Type, offered: Type) -> Start {
  claim result.group is none
  claim result.wanted == her_type
    or any way in arrangements.all(her_type, offered) { result.wanted == way.wanted() }

  (her_count, its_count) = (her_type.arguments().size, offered.arguments().size)
  is_comparable =
    her_count == its_count or (her_count < its_count and arrangements.is_open(her_type))
  ways = arrangements.all(her_type, offered).filter(way => way.passed.size == its_count)
  nearest = ways.min_by(way => distance(way, offered))
    else return Start { wanted: her_type, is_miscounted: not is_comparable }

  // The order that she wrote needs no adjustment, so it wins a tie.
  if is_comparable and misfits(her_type, offered) <= misfits(nearest.wanted(), offered) {
    return Start { wanted: her_type }
  }

  Start { arrangement: nearest, wanted: nearest.wanted() }
}

fn distance(way: Arrangement, offered: Type) -> (Int, Int, Int) {
  (misfits(way.wanted(), offered), fits.adjustments_for(way).size, way.movement())
}

// How many of the arguments and the result can't fit the function's, each taken by itself. A blank
// result also stands for any arguments that she left out.
fn misfits(wanted: Type, offered: Type) -> Int {
  if wanted is :built(:function, [hers, her_rest])
      and offered is :built(:function, [its, its_rest]) {
    return Int(unify(hers, its).conflict is not none) + misfits(her_rest, its_rest)
  }

  Int(unify(wanted, offered).conflict is not none)
}
