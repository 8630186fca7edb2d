// The model: a slow, plain search, written from the README. It calls nothing that the real one
// does, so keep even its smallest helpers apart from the code's.
import ./fits { Adjustment }
import ./library { Entry }
import ./types { Type, Variable }

// The rank is the group, the number of adjustments, the replacements' size, and the movement.
pub data Match { wanted: Type, adjustments: List<Adjustment>, rank: (Int, Int, Int, Int) }

// A function can have several matches that are equally close.
pub data Found { entry: Entry, closest: List<Match> }

pub fn search(her_type: Type, entries: [Entry]) -> List<Found> {
  calls = calls_of(her_type) + lengthened_calls_of(her_type)
  var found = List<Found>()
  for entry in entries {
    matches =
      calls.filter(call => suits(call, entry.type)).filter_map(call => matched(call, entry.type))
    least = matches.min_by(each => each.rank) else continue
    place = found.count(earlier => earlier.closest[0].rank <= least.rank)
    found.insert(place, Found { entry, closest: matches.filter(each => each.rank == least.rank) })
  }

  found
}

// The types that are equally good for explaining why a function doesn't fit. There are none if no
// call has as many arguments as it does.
pub fn nearest_misses(her_type: Type, offered: Type) -> List<Type> {
  (its, its_result) = taken_apart(offered)
  var scored = List<((Int, Int, Int), Type)>()
  for call in calls_of(her_type) + lengthened_calls_of(her_type) {
    (hers, her_result) = taken_apart(call.wanted)
    if hers.size != its.size or not suits(call, offered) { continue }
    var misfits = Int(solve(her_result, its_result) is none), is_tried = true
    for at, argument in hers {
      misfits += Int(solve(argument, its[at]) is none)
      width = call.widths.get(at) else 1
      if width > 1 and its[at] is :built(_, parts) and parts.size != width { is_tried = false }
    }

    // Blanks that stay at the end add nothing to what she wrote.
    shown = if call.adjustments.is_empty() { her_type } else { call.wanted }
    if is_tried {
      scored.push(((misfits, call.adjustments.size, call.movement), shown))
    }
  }

  least = scored.map(each => each.0).min()
  scored.filter(each => least == each.0).map(each => each.1)
}

fn matched(call: Call, offered: Type) -> Match? {
  loosest = try solve(call.wanted, offered, may_replace_hers: true)
  keeping_hers = solve(call.wanted, offered, may_replace_hers: false)
  chosen = keeping_hers else loosest

  // A renaming leaves the function's type with as many different variables, in the same places.
  before = leaves(offered)
  after = before.map(variable => filled(:variable(variable), chosen))
  is_renamed = after.all(value => value is :variable(_))
    and Set.of(after.flat_map(value => leaves(value))).size == Set.of(before).size

  var adjustments = List<Adjustment>()
  if not is_renamed { adjustments.push(:specialized) }
  adjustments.extend(call.adjustments)
  if keeping_hers is none { adjustments.push(:narrowed) }

  var replaced_size = 0
  for variable, value in chosen {
    if variable.owner != :blank { replaced_size += size_of(value) }
  }

  group = group_number(keeping_hers is none, not call.adjustments.is_empty(), is_renamed)
  rank = (group, adjustments.size, replaced_size, call.movement)
  Match { wanted: call.wanted, adjustments, rank }
}

table group_number(is_narrowed: Bool, is_rearranged: Bool, is_renamed: Bool) -> Int {
  false | false | true  => 0
  false | false | false => 1
  false | true  | _     => 2
  true  | _     | _     => 3
}

type Chosen = Map<Variable, Type>

// Makes every replacement at once.
pub fn filled(whole: Type, chosen: Map<Variable, Type>) -> Type {
  match whole {
    :variable(variable) => chosen.get(variable) else whole
    :built(former, parts) => :built(former, parts.map(part => filled(part, chosen)))
  }
}

// This works from the right, where the real one works from the left.
fn solve(wanted: Type, offered: Type, may_replace_hers: Bool = true) -> Chosen? {
  var chosen = Chosen()
  var pending: List<(Type, Type)> = [(wanted, offered)]
  while pending.pop() is some(pair) {
    (left, right) = (filled(pair.0, chosen), filled(pair.1, chosen))
    if left is :built(former, parts) and right is :built(other, others) {
      if former != other or parts.size != others.size { return none }
      for at, part in parts { pending.push((part, others[at])) }
    } else if left != right {
      (weaker, value) = if firmness(left) < firmness(right) { (left, right) } else { (right, left) }
      :variable(variable) = weaker else panic("one side is a variable")
      if leaves(value).has(variable) { return none }
      if variable.owner == :person and not may_replace_hers { return none }
      chosen[variable] = value
      for known in chosen.keys() { chosen[known] = filled(chosen[known], chosen) }
    }
  }

  chosen
}

fn firmness(whole: Type) -> Int {
  :variable(variable) = whole else return 3
  match variable.owner {
    :library => 0
    :blank => 1
    :person => 2
  }
}

fn leaves(whole: Type) -> List<Variable> {
  match whole {
    :variable(variable) => [variable]
    :built(_, parts) => parts.flat_map(part => leaves(part))
  }
}

fn size_of(whole: Type) -> Int {
  if whole is :built(_, parts) { 1 + parts.sum(part => size_of(part)) } else { 1 }
}

// One way to pass her values. `widths` has how many of them go into each argument.
data Call {
  wanted: Type,
  widths: List<Int> = [],
  adjustments: List<Adjustment> = [],
  movement: Int = 0,
  has_added_blanks: Bool = false,
}

// A tuple is made or swapped only where the function's type has one, and blanks are added only for
// arguments that it has.
fn suits(call: Call, offered: Type) -> Bool {
  if call.has_added_blanks and count_of(call.wanted) > count_of(offered) { return false }
  if call.widths.all(width => width == 1) and not call.adjustments.has(:swapped) { return true }
  (arguments, returned) = taken_apart(offered)
  for at, width in call.widths {
    if width > 1 and arguments.get(at) is not some(:built(:tuple, _)) { return false }
  }

  returned is :built(:tuple, _) or not call.adjustments.has(:swapped)
}

fn taken_apart(whole: Type) -> (List<Type>, Type) {
  :built(:function, [first, rest]) = whole else return ([], whole)
  (others, returned) = taken_apart(rest)
  ([first] + others, returned)
}

fn count_of(whole: Type) -> Int { taken_apart(whole).0.size }

// The calls of each signature that she'd get by typing more blanks before a blank result.
fn lengthened_calls_of(her_type: Type) -> List<Call> {
  (arguments, :variable(returned)) = taken_apart(her_type) else return []
  if arguments.is_empty() or returned.owner != :blank { return [] }
  var calls = List<Call>()
  for added in 1..=4 {
    // The result is the last thing that she typed, so the numbers after its own are free.
    blanks = List.filled_by(added + 1, at => Type.variable(Variable {
      owner: :blank,
      number: returned.number + 1 + at,
    }))

    var longer = copy blanks[added]
    for argument in reverse arguments + blanks[..added] {
      longer = :built(:function, [argument, longer])
    }

    for call in calls_of(longer) {
      passed = taken_apart(call.wanted).0
      if blanks[..added].all(blank => passed.has(blank)) {
        calls.push(Call { ..call, has_added_blanks: true })
      }
    }
  }

  calls
}

// Opens any of her tuples, and passes the values in any order, cut into arguments anywhere.
fn calls_of(her_type: Type) -> List<Call> {
  (arguments, returned) = taken_apart(her_type)
  var calls: List<Call> = [Call { wanted: her_type }]
  for opened in 0..(1 << arguments.size) {
    // Each value goes with the position of the argument that it came from.
    var values = List<(Int, Type)>()
    for at, argument in arguments {
      if (opened >> at) % 2 == 1 and argument is :built(:tuple, parts) and parts.size > 1 {
        for part in parts { values.push((at, part)) }
      } else {
        values.push((at, argument))
      }
    }

    if values.size > 4 { continue }
    for groups in dealings(List.filled_by(values.size, at => at)) {
      calls.push(call_with(values, groups, returned))
      :built(:tuple, [first, second]) = returned else continue
      var swapped = call_with(values, groups, :built(:tuple, [second, first]))
      swapped.adjustments.push(:swapped)
      swapped.movement += 2
      calls.push(swapped)
    }
  }

  calls
}

// Any position can go first, either alone or together with the next argument.
fn dealings(positions: [Int]) -> List<List<List<Int>>> {
  if positions.is_empty() { return [[]] }
  var found = List<List<List<Int>>>()
  for first in positions {
    for rest in dealings(positions.filter(other => other != first)) {
      alone: List<Int> = [first]
      found.push([alone] + rest)
      if not rest.is_empty() { found.push([alone + rest[0]] + rest[1..]) }
    }
  }

  found
}

fn call_with(values: [(Int, Type)], groups: [List<Int>], returned: Type) -> Call {
  var call = Call { wanted: returned, widths: groups.map(group => group.size) }
  for group in reverse groups {
    parts = group.map(at => values[at].1)
    argument: Type = if parts.size == 1 { parts[0] } else { :built(:tuple, parts) }
    call.wanted = :built(:function, [argument, call.wanted])
  }

  order = groups.flat_map(group => group)
  var is_regrouped = false
  for later, second in order {
    for first in order[..later] {
      if first > second { call.movement += 1 }
      are_together = groups.any(group => group.has(first) and group.has(second))
      if are_together != (values[first].0 == values[second].0) { is_regrouped = true }
    }
  }

  if order != order.sorted() { call.adjustments.push(:reordered) }
  if is_regrouped { call.adjustments.push(:regrouped) }
  call
}

// `order` has the positions of her arguments, as they come in the call. The rank is whether a
// function takes anything, the replacements' size, and the movement.
pub data Recipe { outer: Text, inner: Text, place: Int, order: List<Int>, rank: (Bool, Int, Int) }

// Tries every call of every two functions.
pub fn recipes(her_type: Type, entries: [Entry]) -> List<Recipe> {
  (hers, her_result) = taken_apart(her_type)
  if hers.size < 1 or hers.size > 4 { return [] }
  for part in hers + [her_result] {
    if part is :variable(variable) and variable.owner == :blank { return [] }
  }

  fitting =
    search(her_type, entries).filter(each => each.closest[0].rank.0 < 3).map(each => each.entry)
  allowed = entries.filter(entry => {
    not fitting.has(entry)
      and entry.module != "Function"
      and (entry.module, entry.name) != ("Map", "empty")
  })

  orders = dealings(List.filled_by(hers.size, at => at))
    .filter(groups => groups.size == hers.size)
    .map(groups => groups.map(group => group[0]))
  var found = List<Recipe>()
  for outer in allowed {
    if solve(her_result, taken_apart(outer.type).1, may_replace_hers: false) is none { continue }
    for inner in allowed {
      best = recipes_of_two(her_type, outer, inner, orders)
          .min_by(each => (each.rank, each.place, each.order))
        else continue
      found.insert(found.count(earlier => earlier.rank <= best.rank), best)
    }
  }

  found
}

fn recipes_of_two(her_type: Type, outer: Entry, inner: Entry, orders: [List<Int>]) -> List<Recipe> {
  (hers, her_result) = taken_apart(her_type)
  (places, outer_result) = taken_apart(outer.type)
  inner_arguments = taken_apart(inner.type).0
  var found = List<Recipe>()
  for place, place_type in places {
    given = inner_arguments.size - count_of(place_type)
    if given < 0 or given + places.size - 1 != hers.size { continue }
    (takes, makes) = partly_given(second_copy(inner.type), given)
    needed = places[..place] + takes + places[place + 1..]
    for order in orders {
      chosen = solve(
        :built(:tuple, order.map(at => hers[at]) + [her_result, makes]),
        :built(:tuple, needed + [outer_result, place_type]),
        may_replace_hers: false,
      ) else continue
      var replaced_size = 0, movement = 0
      for variable, value in chosen {
        if variable.owner != :blank { replaced_size += size_of(value) }
      }

      for at, first in order { movement += order[at..].count(second => second < first) }
      rank = (are_bare(places) or are_bare(inner_arguments), replaced_size, movement)
      found.push(Recipe { outer: outer.full_name(), inner: inner.full_name(), place, order, rank })
    }
  }

  found
}

fn are_bare(arguments: [Type]) -> Bool { not arguments.any(argument => argument is :built(_, _)) }

fn second_copy(whole: Type) -> Type {
  filled(
    whole,
    Map.of(
      leaves(whole),
      each => (each, Type.variable(Variable { ..each, number: -1 - each.number })),
    ),
  )
}

// The first few arguments, and what's left once they're given.
fn partly_given(whole: Type, count: Int) -> (List<Type>, Type) {
  if count == 0 { return ([], whole) }
  :built(:function, [first, rest]) = whole else panic("it doesn't take that many")
  (others, left) = partly_given(rest, count - 1)
  ([first] + others, left)
}

// The most general type of the two functions together, if the inner suits that place.
pub fn joined(outer: Type, place: Int, inner: Type) -> Type? {
  (places, returned) = taken_apart(outer)
  given = count_of(inner) - count_of(places[place])
  if given < 0 { return none }
  (takes, makes) = partly_given(second_copy(inner), given)
  chosen = try solve(makes, places[place])
  filled(types.function(places[..place] + takes + places[place + 1..], returned), chosen)
}
