import ./library
import ./search { search }
import ./spelling
import ./vocabulary { Known }

fn names_for(typed: Str) -> List<Text> {
  contents_of(typed, library.entries).named().map(entry => entry.full_name())
}

test "every function is found with its module and without, whatever the capitals and spaces" {
  for entry in library.entries {
    namesakes =
      library.entries.filter(other => other.name == entry.name).map(other => other.full_name())
    for (name, expected) in [
      (entry.full_name(), [entry.full_name()][..]),
      (entry.name, namesakes),
    ] {
      for typed in [
        name,
        name.upper_ascii(),
        name.lower_ascii(),
        " {name}\t",
        "\u{a0}{name}\u{a0}",
      ] {
        expect names_for(typed) == expected
      }
    }
  }
}

test "a type's name stays a type, but only as it's spelled" {
  for known in Known.all {
    for name in [known.title] + known.also.words().list() {
      expect names_for(name).is_empty() and names_for(" {name} ").is_empty()
    }
  }

  expect names_for(each("map", "MAP"))
    == ["List.map", "Maybe.map", "Result.map", "Set.map", "Random.map", "Matrix.map", "Tree.map"]
  expect names_for("List.Map") == ["List.map"]
}

test "all of the field has to be all of a name" {
  typed = each(
    "",
    " ",
    "unzi",
    "nzip",
    "Stats",
    "Stats.",
    ".mean",
    "ats.mean",
    "Stats.mea",
    "Stats.unzip",
    "Stats mean",
    "Stats. mean",
    "Data.List.unzip",
    "(mean)",
    "mean a",
    "mean ::",
    "f :: mean",
  )
  expect names_for(typed).is_empty()
}

test "every function's link is a search that lists it as exact" {
  set_time_limit(120s)
  for entry in library.entries {
    :signature(parsed) = contents_of(spelling.search_for(entry.type), library.entries)
      else panic("{entry.full_name()}'s link isn't just a signature")
    expect search(parsed.type, library.entries)
      .any(fit => fit.entry == entry and fit.group() == :exact)
  }
}

test "a dotted name that no function has is blamed whole, however long it is" {
  name = each("List.head", "Map.foo", "a.b", "Ünï.x_1'", "List.unzip.unzip", "{"A.".repeat(5000)}b")
  expect contents_of(" {name}\u{a0}", library.entries) == :wrong_name(name)
}

test "other text with a dot in it is read as a signature is" {
  typed = each(
    ".",
    "Stats.",
    ".mean",
    "Stats..mean",
    "Stats. mean",
    "3.14",
    "List.3",
    "_._",
    "a.b c",
    "a.b->c",
    "a.[b]",
    "List.head ::",
    "List.head :: a",
    "f :: List.head",
    "Map",
  )
  expect contents_of(typed, library.entries) == match signature.reading_of(typed) {
    :blank => Contents.empty
    :mistaken(mistake) => :unfinished(mistake)
    :understood(parsed) => :signature(parsed)
  }
}
