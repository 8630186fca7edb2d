// Compares the search with a plain version that shares none of its unifying or rearranging.
import ./fits { Group }
import ./library
import ./samples { Outer }
import ./search { search }
import ./signature
import ./spelling
import ./types { Type, Variable }

// Whether `pattern` turns into `target` when only the pattern's variables are replaced.
fn covers(pattern: Type, target: Type) -> Bool {
  var chosen = Map<Variable, Type>()
  var pending: List<(Type, Type)> = [(pattern, target)]
  while pending.pop() is some(pair) {
    match pair {
      (:variable(variable), value) => if chosen.get_or_insert(variable, value) != value {
        return false
      }
      (:built(former, parts), :built(other, others))
          if former == other and parts.size == others.size => {
        for at, part in parts { pending.push((part, others[at])) }
      }
      else => return false
    }
  }

  true
}

fn plain_group(query: Type, offered: Type) -> Group? {
  if not covers(offered, query) { return none }
  if covers(query, offered) { :exact } else { :general }
}

fn names(query: Type, groups: [Group]) -> List<Text> {
  search(query, library.entries)
    .filter(fit => groups.has(fit.group()))
    .map(fit => fit.entry.full_name())
    .sorted()
}

fn expect_agreement(query: Type) {
  for group in [Group.exact, Group.general] {
    plain = library.entries.filter(entry => plain_group(query, entry.type) == group)
    expect names(query, [group]) == plain.map(entry => entry.full_name()).sorted()
  }
}

// An entry's type as it would be if she copied it from the page.
fn retyped(offered: Type) -> Type {
  signature.parse(spelling.text(offered, spelling.library_names(offered))).type
}

test "the exact and the more general results are the plain version's" (
  taken: Outer,
  returned: Outer,
) {
  expect_agreement(signature.parse("{taken.write()} -> {returned.write()}").type)
}

test "every function is an exact match for its own type" {
  for entry in library.entries {
    expect names(retyped(entry.type), [:exact]).has(entry.full_name())
    expect_agreement(retyped(entry.type))
  }
}

test "every function is found with its arguments reversed, or all in one tuple" {
  for entry in library.entries {
    own = retyped(entry.type)
    if own.arguments().is_empty() { continue }
    backward = own.arguments().reversed()
    for arguments in [backward, [types.tuple(backward)]] {
      fit = fits.best(types.function(arguments, own.returned()), entry)
      expect fit?.group() is some(:exact | :general | :rearranged)
    }
  }
}

test "the order of her arguments doesn't change what's found" (
  first: samples.Inner,
  second: samples.Inner,
  returned: samples.Inner,
) {
  (x, y, r) =
    (Outer.plain(first).write(), Outer.plain(second).write(), Outer.plain(returned).write())
  expect names(signature.parse("{x} -> {y} -> {r}").type, Group.all)
    == names(signature.parse("{y} -> {x} -> {r}").type, Group.all)
}

test "renaming changes neither the results nor their order" (taken: Outer, returned: Outer) {
  usual = signature.parse("{taken.write()} -> {returned.write()}")
  odd: List<Text> = ["β", "a", "int"]
  renamed = signature.parse("{taken.write(letters: odd)} -> {returned.write(letters: odd)}")
  expect search(usual.type, library.entries) == search(renamed.type, library.entries)
}
