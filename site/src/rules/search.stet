// Finds every function that fits a type, the closest first.
import ./fits { Fit }
import ./library { Entry }
import ./types { Type }

// Nothing that needs an adjustment comes before something that needs none.
pub spec fn has_exact_first(found: [Fit]) -> Bool {
  every later in 0..found.size {
    every earlier in 0..later {
      if found[later].adjustments.is_empty() { found[earlier].adjustments.is_empty() }
    }
  }
}

// The sort is stable, so ties stay in the library's order.
pub fn search(query: Type, entries: [Entry]) -> List<Fit> {
  claim is_permutation(result, entries.filter_map(entry => fits.best(query, entry)))
  claim has_exact_first(result)

  entries.filter_map(entry => fits.best(query, entry)).sorted_by(fit => fit.rank())
}
