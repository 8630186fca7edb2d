// The ways that the person could hand her arguments to a function that takes them differently.
import ./types { Type, Variable }

// The number of orders grows very fast, and no function in the library takes more than four values.
pub const max_values = 4

// How many values a function takes, if its tuples are opened.
pub fn value_count(function: Type) -> Int { function.arguments().sum(opened_width) }

fn opened_width(argument: Type) -> Int {
  if argument is :built(:tuple, parts) { max(parts.size, 1) } else { 1 }
}

// Each argument as the positions of the values in it. One that has several is a tuple.
pub type Grouping = List<List<Int>>

// She has the values grouped as `given`, and the function gets them as `passed`. The last
// `added_count` of them are blanks that she didn't write.
pub data Arrangement {
  values: List<Type>,
  given: Grouping,
  passed: Grouping,
  returned: Type,
  swaps_result: Bool = false,
  added_count: Int = 0,
}

pub fn Arrangement.is_added(self, position: Int) -> Bool { position >= @values.size - @added_count }

fn Arrangement.arguments(self, grouping: Grouping) -> List<Type> {
  grouping.map(group => types.tuple(group.map(at => @values[at])))
}

// Her type before it's rearranged, with any added blanks.
pub fn Arrangement.lengthened(self) -> Type { types.function(@arguments(@given), @returned) }

// The type that a function needs in order to be called this way.
pub fn Arrangement.wanted(self) -> Type {
  arguments = @arguments(@passed)
  if @swaps_result and @returned is :built(:tuple, halves) {
    return types.function(arguments, types.tuple(halves.reversed()))
  }

  types.function(arguments, @returned)
}

// How many pairs of values change places.
pub spec fn crossed_pairs(passed: Grouping) -> Int {
  order = passed.flat_map(group => group)
  range_list(0, order.size).sum(at => order[..at].count(earlier => earlier > order[at]))
}

pub fn crossings(passed: Grouping) -> Int {
  claim result == crossed_pairs(passed)

  order = passed.flat_map(group => group)
  var total = 0
  for at, value in order { total += order[..at].count(earlier => earlier > value) }
  total
}

// Swapping the result takes another call, so it counts for more than exchanging two arguments.
pub fn Arrangement.movement(self) -> Int {
  crossings(@passed) + (if @swaps_result { 2 } else { 0 })
}

pub fn Arrangement.regroups(self) -> Bool { @passed.any(group => not @given.has(group.sorted())) }

pub fn Arrangement.changes_anything(self) -> Bool {
  @swaps_result or crossings(@passed) > 0 or @regroups()
}

// A blank result leaves open how many arguments come after hers.
pub fn is_open(her_type: Type) -> Bool {
  not her_type.arguments().is_empty()
    and her_type.returned() is :variable(variable)
    and variable.owner == :blank
}

// Every arrangement that's worth trying on `offered`, apart from the one that she wrote. Those with
// fewer added blanks come first, so a tie goes to them.
pub fn all(her_type: Type, offered: Type) -> List<Arrangement> {
  claim every way in result { way.changes_anything() }

  // Blanks are added only before a blank result, and each is one of the function's own arguments.
  claim every way in result {
    if way.added_count != 0 {
      is_open(her_type)
        and way.passed.size <= offered.arguments().size
        and every group in way.passed {
          every at in group {
            if way.is_added(at) { group.size == 1 }
          }
        }
    }
  }

  var found = rearranged(her_type, offered, 0)
  if not is_open(her_type) { return found }
  argument_count = offered.arguments().size

  // Her own values fill at least one argument.
  for added_count in 1..argument_count {
    found.append(
      rearranged(with_blanks(her_type, added_count), offered, added_count)
        .filter(way => way.passed.size <= argument_count and not way.packs_added_blank())
    )
  }

  found
}

fn Arrangement.packs_added_blank(self) -> Bool {
  @passed.any(group => group.size > 1 and group.any(at => @is_added(at)))
}

// The result becomes a new blank too, so that the numbers still rise from left to right.
fn with_blanks(her_type: Type, count: Int) -> Type {
  first = her_type.next_number()
  blanks =
    List.filled_by(count + 1, at => Type.variable(Variable { owner: :blank, number: first + at }))

  types.function(her_type.arguments() + blanks[..count], blanks[count])
}

// A tuple is only made or swapped where `offered` has one, or `a -> Text` would fit any number of
// arguments.
fn rearranged(her_type: Type, offered: Type, added_count: Int) -> List<Arrangement> {
  claim every way in result { way.changes_anything() and way.added_count == added_count }

  can_swap =
    her_type.returned() is :built(:tuple, [_, _]) and offered.returned() is :built(:tuple, [_, _])
  var found = List<Arrangement>()
  for given_widths in width_choices(her_type.arguments()) {
    values = unpacked(her_type.arguments(), given_widths)
    in_order = List.filled_by(values.size, at => at)
    given = grouped(in_order, given_widths)
    for passed in groupings(in_order, her_type, offered) {
      plain = Arrangement {
        values: copy values,
        given: copy given,
        passed,
        returned: her_type.returned(),
        added_count,
      }

      if plain.changes_anything() { found.push(plain) }
      if can_swap { found.push(Arrangement { ..plain, swaps_result: true }) }
    }
  }

  found
}

// Each tuple among the arguments counts either as one value, or as all of its parts.
fn width_choices(arguments: [Type]) -> List<List<Int>> {
  var choices: List<List<Int>> = [[]]
  for argument in arguments {
    opened = opened_width(argument)
    widths: List<Int> = if opened > 1 { [1, opened] } else { [1] }
    choices = choices.flat_map(earlier => widths.map(width => earlier + [width]))
    choices.retain(choice => choice.sum() <= max_values)
  }

  choices
}

fn unpacked(arguments: [Type], widths: [Int]) -> List<Type> {
  var values = List<Type>()
  for at, argument in arguments {
    if widths[at] > 1 and argument is :built(:tuple, parts) {
      values.extend(parts)
    } else {
      values.push(argument)
    }
  }

  values
}

// If one side has more values than the other, the spare ones have to become part of the other's
// result, which only a variable allows. Testing that first rules out most of the library.
fn groupings(positions: [Int], her_type: Type, offered: Type) -> List<Grouping> {
  var found = List<Grouping>()
  for widths in width_choices(offered.arguments()) {
    if positions.size > widths.sum() and offered.returned() is :built(_, _) { continue }
    if positions.size < widths.sum() and her_type.returned() is :built(_, _) { continue }
    found.append(orders(positions).map(order => grouped(order, widths)))
  }

  found
}

// Values that are left when the widths run out are passed one at a time.
fn grouped(order: [Int], widths: [Int]) -> Grouping {
  var groups = Grouping(), start = 0
  while start < order.size {
    end = min(start + (widths.get(groups.size) else 1), order.size)
    groups.push(order[start..end])
    start = end
  }

  groups
}

// Every order, from the one that's given to its reverse, as a dictionary would list them.
pub fn orders(positions: [Int]) -> List<List<Int>> {
  claim if positions.all(each => positions.count(other => other == each) == 1) {
    every order in result { is_permutation(order, positions) }
  }

  if positions.is_empty() { return [[]] }
  positions.flat_map(
    first => orders(positions.filter(other => other != first)).map(rest => [first] + rest)
  )
}
