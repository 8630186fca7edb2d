// Whether one function fits a signature, and what has to be adjusted so that it does.
import ./arrangements { Arrangement, crossed_pairs }
import ./lemmas { has_no_cycle, solves, weight }
import ./library { Entry }
import ./meanings { covers, is_exact, keeps_her_variables, only_renames }
import ./replacing { Replacement, applied, apply, filled_in, occurs }
import ./types { Type, Variable }
import ./unification { unify }

pub table Adjustment | label: Str {
  specialized        | "Variables filled in"
  reordered          | "Arguments reordered"
  regrouped          | "Tuple packed or opened"
  swapped            | "Result swapped"
  narrowed           | "Your type narrowed"
}

// The groups are in the order that they rank. A narrower function unifies with her signature, but
// can't do all that she asked.
pub type Group = exact | general | rearranged | narrower

// `wanted` is her type, after the arrangement if there is one. The replacements are unification's,
// to be made one after another.
pub type Fit {
  pub readonly entry: Entry,
  pub readonly arrangement: Arrangement?,
  pub readonly wanted: Type,
  pub readonly replacements: List<Replacement>,
  pub readonly adjustments: List<Adjustment>,
}
  // A variable stands for one type throughout a match, and never for a type that contains it.
  claim solves(@replacements, @wanted, @entry.type) and has_no_cycle(@replacements)
  // She's always told if one of her own variables had to be replaced.
  claim @adjustments.has(:narrowed) or keeps_her_variables(@replacements)
  // So is she if the function's variables are more than renamed, or anything is rearranged.
  claim @adjustments.has(:specialized) == not only_renames(@replacements, @entry.type)
  claim moves_values(@adjustments) == (@arrangement is not none)

spec fn moves_values(adjustments: [Adjustment]) -> Bool {
  adjustments.has(:reordered) or adjustments.has(:regrouped) or adjustments.has(:swapped)
}

// Finds the closest fit among all the arrangements.
pub fn best(her_type: Type, entry: Entry) -> Fit? {
  claim if result is some(fit) {
    fit.entry == entry
      and fit.wanted == if fit.arrangement is some(way) { way.wanted() } else { her_type }
  }

  // A function isn't missed if any replacements could make it fit as she wrote it.
  claim every solution: List<Replacement> {
    if solves(solution, her_type, entry.type) { result is not none }
  }

  // Nor if it unifies with any of the arrangements.
  claim every way in arrangements.all(her_type, entry.type) {
    if unify(way.wanted(), entry.type).conflict is none { result is not none }
  }

  // A function is called exact or more general only if its type is.
  claim if result is some(fit) and fit.group() == :exact {
    is_exact(fit.replacements, her_type, entry.type)
  }

  claim if result is some(fit) and fit.group() == :general {
    covers(fit.replacements, her_type, entry.type)
  }

  // And it's never put in a lower group, if any replacements would earn it one of those.
  claim every solution: List<Replacement> {
    if is_exact(solution, her_type, entry.type) { result is some(fit) and fit.group() == :exact }
  }

  claim every solution: List<Replacement> {
    if covers(solution, her_type, entry.type) {
      result is some(fit) and fit.group() is :exact | :general
    }
  }

  // If it doesn't fit as she wrote it, then none of the arrangements fits more closely.
  claim (result is some(fit) and fit.group() is :exact | :general)
    or every way in arrangements.all(her_type, entry.type) { is_as_close(result, way, entry) }

  // It's never rearranged in some other way, or to no advantage.
  claim if result is some(fit) and fit.arrangement is some(way) {
    arrangements.all(her_type, entry.type).has(way)
  }

  claim if attempt(her_type, entry, none) is some(as_written) {
    result is some(fit) and (fit.arrangement is none or fit.rank() < as_written.rank())
  }

  var closest = attempt(her_type, entry, none)
  if closest is some(fit) and fit.group() != :narrower { return closest }
  ways = arrangements.all(her_type, entry.type)
  for at, arrangement in ways {
    invariant every done in 0..at { is_as_close(closest, ways[done], entry) }
    invariant if closest is some(known) and known.arrangement is some(way) { ways.has(way) }
    invariant if attempt(her_type, entry, none) is some(as_written) {
      closest is some(known) and (closest == as_written or known.rank() < as_written.rank())
    }

    fit = attempt(arrangement.wanted(), entry, arrangement) else continue
    if closest is some(known) and known.rank() <= fit.rank() { continue }
    closest = fit
  }

  closest
}

spec fn is_as_close(chosen: Fit?, way: Arrangement, entry: Entry) -> Bool {
  other = attempt(way.wanted(), entry, way) else return true
  chosen is some(fit) and fit.rank() <= other.rank()
}

fn attempt(wanted: Type, entry: Entry, arrangement: read Arrangement?) -> Fit? {
  proved require if arrangement is some(way) { way.changes_anything() }
  claim if result is some(fit) {
    fit.entry == entry and fit.wanted == wanted and fit.arrangement == arrangement
  }

  // Whatever unifies is a fit, however many adjustments it needs.
  claim every solution: List<Replacement> {
    if solves(solution, wanted, entry.type) { result is not none }
  }

  // Neither of these labels is given if other replacements could have done without it.
  claim every solution: List<Replacement> {
    if solves(solution, wanted, entry.type) and only_renames(solution, entry.type) {
      result is some(fit) and not fit.adjustments.has(:specialized)
    }
  }

  claim every solution: List<Replacement> {
    if covers(solution, wanted, entry.type) {
      result is some(fit) and not fit.adjustments.has(:narrowed)
    }
  }

  found = unify(wanted, entry.type)
  if found.conflict is not none { return none }

  prove every solution: List<Replacement> {
    if solves(solution, wanted, entry.type) and only_renames(solution, entry.type) {
      only_renames(found.replacements, entry.type)
    }
  } by {
    meanings.specializing_is_forced(found.replacements, solution, entry.type)
  }

  prove every solution: List<Replacement> {
    if covers(solution, wanted, entry.type) {
      every replacement in found.replacements { replacement.variable.owner != :person }
    }
  } by {
    // The prover can do without this, but it's the reason.
    meanings.narrowing_is_forced(found.replacements, solution)
  }

  var adjustments = List<Adjustment>()
  if specializes(found.replacements, entry.type) { adjustments.push(:specialized) }
  if arrangement is some(way) { adjustments.append(adjustments_for(way)) }

  if found.replacements.any(replacement => replacement.variable.owner == :person) {
    adjustments.push(:narrowed)
  } else {
    prove every variable: Variable {
      if variable.owner == :person {
        applied(:variable(variable), found.replacements) == :variable(variable)
      }
    } by {
      lemmas.unnamed_is_kept(variable, found.replacements)
    }
  }

  Fit { entry, arrangement, wanted, replacements: found.replacements, adjustments }
}

pub fn adjustments_for(way: Arrangement) -> List<Adjustment> {
  var adjustments = List<Adjustment>()
  if arrangements.crossings(way.passed) > 0 { adjustments.push(:reordered) }
  if way.regroups() { adjustments.push(:regrouped) }
  if way.swaps_result { adjustments.push(:swapped) }
  adjustments
}

// Giving each variable a different variable only renames them. Anything else specializes the type.
fn specializes(replacements: [Replacement], offered: Type) -> Bool {
  claim result == not only_renames(replacements, offered)

  values = offered.variables().map(variable => apply(:variable(variable), replacements))
  values.any(value => value is :built(_, _) or values.count(other => other == value) > 1)
}

pub fn Fit.group(self) -> Group {
  claim (result == :exact) == @adjustments.is_empty()
  claim (result == :narrower) == @adjustments.has(:narrowed)
  claim if result != :narrower { (result == :rearranged) == (@arrangement is not none) }

  if @adjustments.has(:narrowed) { return :narrower }
  if @adjustments.any(adjustment => adjustment != :specialized) { return :rearranged }
  if @adjustments.is_empty() { :exact } else { :general }
}

pub fn Fit.shown_replacements(self) -> List<Replacement> {
  claim every shown in result {
    shown.value == applied(:variable(shown.variable), @replacements)
      and not occurs(shown.variable, shown.value)
  }

  // None is left out, so those that are shown are enough to make the two types the same.
  claim filled_in(@wanted, result) == applied(@wanted, @replacements)
  claim filled_in(@entry.type, result) == filled_in(@wanted, result)

  shown_for([@entry.type, @wanted], @replacements)
}

// What each variable in these types stands for in the end, for a single function or a recipe. The
// library's come first, and then hers and her blanks, each in the order that they're written.
pub fn shown_for(wholes: [Type], replacements: [Replacement]) -> List<Replacement> {
  claim every shown in result {
    shown.value == applied(:variable(shown.variable), replacements)
      and shown.value != :variable(shown.variable)
  }

  claim every whole in wholes { filled_in(whole, result) == applied(whole, replacements) }

  found = Type.built(:tuple, wholes)
    .variables()
    .sorted_by(variable => (variable.owner != :library, variable.number))
    .map(variable => Replacement { variable, value: apply(:variable(variable), replacements) })
    .filter(replacement => replacement.value != :variable(replacement.variable))
  prove every whole in wholes { filled_in(whole, found) == applied(whole, replacements) } by {
    lemmas.variables_decide_the_whole(whole, found, replacements)
  }

  found
}

// The arrangement as it's shown, with the type that each added blank stands for in its place.
pub fn Fit.shown_arrangement(self) -> Arrangement? {
  var way = try @arrangement
  for at in 0..way.values.size {
    if way.is_added(at) { way.values[at] = apply(way.values[at], @replacements) }
  }

  way
}

// Lower is better. Within a group, fewer adjustments win, then smaller replacements, and then less
// movement.
pub fn Fit.rank(self) -> (Int, Int, Int, Int) {
  claim result.0 == match @group() {
    :exact => 0
    :general => 1
    :rearranged => 2
    :narrower => 3
  }

  claim result.1 == @adjustments.size
  claim result.2 == @shown_replacements()
    .sum(shown => if shown.variable.owner == :blank { 0 } else { weight(shown.value) })
  claim result.3
    == if @arrangement is some(way) {
      crossed_pairs(way.passed) + 2 * Int(way.swaps_result)
    } else {
      0
    }

  size = replaced_size(@shown_replacements())
  (Int(@group()), @adjustments.size, size, @arrangement?.movement() else 0)
}

// She doesn't mind what fills a blank, so that isn't counted.
pub fn replaced_size(replacements: [Replacement]) -> Int {
  replacements
    .filter(replacement => replacement.variable.owner != :blank)
    .sum(replacement => replacement.value.size())
}
