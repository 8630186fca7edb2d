// Finds every function that fits a type, the closest first.
import ./fits { Fit }
import ./library { Entry }
import ./types { Type }

// Nothing that needs an adjustment comes before something that needs none.
pub spec fn has_exact_first(found: [Fit]) -> Bool {
  every later in 0..found.size {
    every earlier in 0..later {
      if found[later].adjustments.is_empty() { found[earlier].adjustments.is_empty() }
    }
  }
}

pub spec fn has_closest_first(found: [Fit]) -> Bool {
  every later in 0..found.size {
    every earlier in 0..later { found[earlier].rank() <= found[later].rank() }
  }
}

// The sort is stable, so ties stay in the library's order.
pub fn search(her_type: Type, entries: [Entry]) -> List<Fit> {
  spec in_library_order = entries.filter_map(entry => fits.best(her_type, entry))
  claim is_permutation(result, in_library_order)
  claim has_exact_first(result)
  claim has_closest_first(result)
  claim keeps_ties(result, in_library_order, (first, second) => first.rank() < second.rank())

  entries.filter_map(entry => fits.best(her_type, entry)).sorted_by(fit => fit.rank())
}
