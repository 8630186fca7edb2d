import ./helpers { entry_called }
import ./spelling
import ./vocabulary

test "an entry is read whole" {
  unzip = entry_called("List.unzip")
  expect unzip.summary == "Splits a list of pairs into a pair of lists."
  expect spelling.text(unzip.type, spelling.library_names(unzip.type)) == "[(α, β)] → ([α], [β])"
}

test "no two entries share a name" {
  expect Set.of(entries.map(entry => entry.full_name())).size == entries.size
}

test "entries use only known types and their own variables, which all get a letter" {
  for entry in entries {
    expect spelling.library_names(entry.type).all((variable, _) => variable.owner == :library)
    for inner in entry.type.nested() {
      if inner is :built(:named(name), _) { expect vocabulary.find(name) is not none }
    }
  }
}

test "a name that's typed in full comes first" {
  expect named_like(" list.SORT ").map(entry => entry.name) == ["sort", "sortBy", "sortWith"]
}
