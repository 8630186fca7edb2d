// Finds every recipe for a type, the closest first.
import ./arrangements
import ./fits { Fit }
import ./library { Entry }
import ./recipe { Call, Recipe, attempt, set_apart, uses_each_once }
import ./replacing { apply }
import ./types { Type }
import ./unification { unify }

const max_arguments = 4

// `singles` is all that the search for single functions found, before any filter. The sort is
// stable, so ties stay in the library's order, of the outer function and then of the inner.
pub fn find(her_type: Type, entries: [Entry], singles: [Fit]) -> List<Recipe> {
  claim every recipe in result {
    recipe.her_type == her_type
      and is_allowed(recipe.outer, singles)
      and is_allowed(recipe.inner, singles)
  }

  claim every later in 0..result.size {
    every earlier in 0..later { result[earlier].rank() <= result[later].rank() }
  }

  if not is_sought(her_type) { return [] }
  usable = entries.filter(entry => is_usable(entry, singles))

  // Each is set apart from every outer function at once.
  first = usable.map(entry => entry.type.next_number()).max() else 0
  inners = usable.map(entry => Inner {
    entry,
    type: set_apart(entry.type, first),
    argument_count: entry.type.arguments().size,
  })

  prove every inner in inners { is_allowed(inner.entry, singles) }
  found = usable.flat_map(outer => with_outer(her_type, outer, inners))
  prove every recipe in found { is_allowed(recipe.outer, singles) }
  prove every recipe in found { is_allowed(recipe.inner, singles) }
  found.sorted_by(recipe => recipe.rank())
}

spec fn is_allowed(entry: Entry, singles: [Fit]) -> Bool {
  entry.module != "Function"
    and entry.full_name() != "Map.empty"
    and every fit in singles { fit.entry != entry or fit.adjustments.has(:narrowed) }
}

fn is_sought(her_type: Type) -> Bool {
  arguments = her_type.arguments()
  1 <= arguments.size <= max_arguments
    and not is_blank(her_type.returned())
    and not arguments.any(is_blank)
}

fn is_blank(whole: Type) -> Bool { whole is :variable(variable) and variable.owner == :blank }

fn is_usable(entry: Entry, singles: [Fit]) -> Bool {
  claim result == is_allowed(entry, singles)

  entry.module != "Function"
    and entry.full_name() != "Map.empty"
    and not singles.any(fit => fit.entry == entry and fit.group() != :narrower)
}

// A function's own type and number of arguments, worked out once for all the openings.
data Inner { entry: Entry, type: Type, argument_count: Int }

// A call that suits the outer function, and what it leaves for the inner one to be.
data Opening { call: Call, type: Type, argument_count: Int }

fn Opening.suits(self, inner: Inner) -> Bool {
  inner.argument_count == @argument_count and unify(@type, inner.type).conflict is none
}

fn with_outer(her_type: Type, outer: Entry, inners: [Inner]) -> List<Recipe> {
  claim every recipe in result {
    recipe.her_type == her_type
      and recipe.outer == outer
      and any inner in inners { inner.entry == recipe.inner }
  }

  openings = openings_of(her_type, outer.type)
  inners.filter_map(inner => best(her_type, outer, inner, openings))
}

// Two functions are listed once, by their best call. The first wins a tie.
fn best(her_type: Type, outer: Entry, inner: Inner, openings: [Opening]) -> Recipe? {
  proved require every opening in openings {
    uses_each_once(opening.call, her_type.arguments().size)
  }

  claim if result is some(recipe) {
    recipe.her_type == her_type and recipe.outer == outer and recipe.inner == inner.entry
  }

  var closest: Recipe? = none
  for opening in openings {
    if not opening.suits(inner) { continue }
    recipe = attempt(her_type, outer, inner.entry, opening.call) else continue
    if closest is some(known) and known.rank() <= recipe.rank() { continue }
    closest = recipe
  }

  closest
}

// Most outer functions have none, which rules out all of their pairs at once.
fn openings_of(her_type: Type, outer: Type) -> List<Opening> {
  claim every opening in result { uses_each_once(opening.call, her_type.arguments().size) }

  fixed = with_hers_fixed(her_type)
  calls(her_type.arguments().size, outer.arguments().size).filter_map(call => {
    (for_outer, for_inner) = call.wanted(fixed, outer)
    found = unify(for_outer, outer)
    if found.conflict is not none { return none }
    argument_count = call.inside.size + call.place(outer).arguments().size
    Opening { call, type: apply(for_inner, found.replacements), argument_count }
  })
}

// Makes each of her variables a type of its own, with a name that she can't write. Unifying then
// stops where it would replace one. Going on could multiply the types' sizes, for every pair.
fn with_hers_fixed(whole: Type) -> Type {
  match whole {
    :variable(variable) => if variable.owner == :person {
      types.named("{variable.number}")
    } else {
      whole
    }
    :built(former, parts) => :built(former, parts.map(part => with_hers_fixed(part)))
  }
}

// Every way to share her arguments between the two functions, with the earlier places first.
fn calls(her_count: Int, outer_count: Int) -> List<Call> {
  claim every call in result { uses_each_once(call, her_count) }

  inside_count = her_count - (outer_count - 1)
  if inside_count < 0 { return [] }
  positions = List.filled_by(her_count, at => at)
  prove positions == range_list(0, her_count)
  prove positions.all(each => positions.count(other => other == each) == 1)
  orders = arrangements.orders(positions)
  var found = List<Call>()
  for place in 0..outer_count {
    end = place + inside_count
    for order in orders {
      prove order[..place] + order[place..end] + order[end..] == order
      found.push(Call { before: order[..place], inside: order[place..end], after: order[end..] })
    }
  }

  found
}
