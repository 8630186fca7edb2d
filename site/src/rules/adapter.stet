// Writes the line of code that turns a rearranged function or a recipe into what she asked for.
import ./arrangements { Arrangement, Grouping }
import ./recipe { Recipe }
import ./types { Type }
import ./vocabulary

pub fn definition(function_name: Str, way: Arrangement) -> Text {
  names = value_names(way.values)
  call = "{function_name}{written(way.passed, names)}"
  "wanted{written(way.given, names)} = {if way.swaps_result { "Pair.swap ({call})" } else { call }}"
}

pub fn recipe_definition(recipe: Recipe) -> Text {
  names = value_names(recipe.her_type.arguments())
  (call, outer, inner) = (recipe.call, recipe.outer.full_name(), recipe.inner.full_name())
  made = if call.inside.is_empty() { inner } else { "({inner}{listed(call.inside, names)})" }
  "wanted {names.join(" ")} = {outer}{listed(call.before, names)} {made}{listed(call.after, names)}"
}

fn listed(positions: [Int], names: [Text]) -> Text { positions.map(at => " {names[at]}").join("") }

fn written(grouping: Grouping, names: [Text]) -> Text {
  var text = ""
  for group in grouping {
    inner = group.map(at => names[at]).join(", ")
    text.add(if group.size == 1 { " {inner}" } else { " ({inner})" })
  }

  text
}

// A different name for each value, which suits its type where one is left.
pub fn value_names(values: [Type]) -> List<Text> {
  var names = List<Text>()
  for at, value in values {
    names.push(usual_names(value).first_where(name => not names.has(name)) else "value{at + 1}")
  }

  names
}

fn usual_names(value: Type) -> List<Text> {
  match value {
    :built(:function, _) => ["f", "g", "h"]
    :built(:list, _) => ["xs", "ys", "zs"]
    :built(:named("Int"), _) => ["n", "m", "k"]
    :built(:named(name), _) if name != "Float" and vocabulary.find(name) is not none => [
      name.lower_ascii(), "other",
    ]
    else => ["x", "y", "z"]
  }
}
