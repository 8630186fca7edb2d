// The cautions about likely slips.
import test_tabs { css, open_tab }
import ./helpers { field }

with test_tabs

test "likely slips get a caution, once each" {
  tab = open_tab("/")
  expect tab.count(css(".alert")) == 0
  tab.type(field, "string -> Flaot -> string")
  expect tab.texts(css(".alert")) == [
    "string is a variable, since it begins with a small letter. The type is called Text.",
    "The library has no type called Flaot, so only a variable can stand for it.",
  ]

  tab.type(field, "(Int, Int, Int) -> Int -> Int -> Chart")
  expect tab.texts(css(".alert"))
    == ["At most 4 values are rearranged, so some orders weren't tried."]
}

const bracket_caution =
  "Square brackets make a list here. A type's parts follow its name, as in List Float."

test "square brackets right after a type's name get a caution" {
  tab = open_tab("/")
  tab.type(field, each("List[Float] -> Float", "Text -> Optional[Int]"))
  expect tab.is_visible("No single function fits this type.")
  expect tab.texts(css(".alert")) == [bracket_caution]

  for typed in ["Maybe [a] -> [a]", "[[Float]] -> Float"] {
    tab.type(field, typed)
    expect tab.count(css(".alert")) == 0
  }
}

test "a bracket after any type's name gets the caution, even in a signature that's refused" {
  set_time_limit(120s)
  tab = open_tab("/")
  for name in ["List", "Dict", "Int", "Ünknown"] {
    for around in ["@[a]", "f :: a -> (@[[a]], @[b])", "@[Text, Int] -> Int", "@[]"] {
      for gap in ["", " ", "\u{a0}"] {
        tab.type(field, around.replace("@", "{name}{gap}"))
        expect tab.texts(css(".alert")).count(text => text == bracket_caution) == Int(gap == "")
      }
    }
  }
}

test "the bracket caution shows once, with or without earlier results, and not for other brackets" {
  tab = open_tab("/?q=Dict[Text, Int]")
  expect tab.texts(css(".alert")) == [bracket_caution] and tab.is_visible("The library")
  tab.type(field, "List[Float]")
  tab.type(field, "List[Float] ->")
  expect tab.texts(css(".alert")) == [bracket_caution] and tab.is_visible(css("#still-showing"))

  for typed in ["Int->[Int]", "List::[a]", "Map Int([a])", "Map a[b]", "Map _[b]", "Map [Int][b]"] {
    tab.type(field, typed)
    expect tab.count(css(".alert")) == 0
  }
}
