// The named types that the library uses.

// In `one` and `many`, #1 and #2 stand for a part in the singular, and *1 and *2 in the plural.
// `also` has what other languages call the type.
pub table Known | title: Str | part_count: Int | one: Str                | many: Str             | also: Str {
  int           | "Int"      | 0               | "a whole number"        | "whole numbers"       | "Integer Nat"
  float         | "Float"    | 0               | "a real number"         | "real numbers"        | "Double Real"
  bool          | "Bool"     | 0               | "a truth value"         | "truth values"        | "Boolean"
  char          | "Char"     | 0               | "a character"           | "characters"          | "Character"
  text          | "Text"     | 0               | "a text"                | "texts"               | "String Str"
  order         | "Order"    | 0               | "an ordering"           | "orderings"           | "Ordering"
  date          | "Date"     | 0               | "a date"                | "dates"               | ""
  paper         | "Paper"    | 0               | "a paper"               | "papers"              | ""
  chart         | "Chart"    | 0               | "a chart"               | "charts"              | ""
  list          | "List"     | 1               | "a list of *1"          | "lists of *1"         | "Array Vec"
  maybe         | "Maybe"    | 1               | "maybe #1"              | "optional *1"         | "Option Optional"
  set           | "Set"      | 1               | "a set of *1"           | "sets of *1"          | ""
  tree          | "Tree"     | 1               | "a tree of *1"          | "trees of *1"         | ""
  graph         | "Graph"    | 1               | "a graph of *1"         | "graphs of *1"        | ""
  matrix        | "Matrix"   | 1               | "a matrix of *1"        | "matrices of *1"      | ""
  random        | "Random"   | 1               | "a random draw of #1"   | "random draws of *1"  | ""
  map           | "Map"      | 2               | "a map from *1 to *2"   | "maps from *1 to *2"  | "Dict HashMap"
  outcome       | "Result"   | 2               | "#2, or #1 as an error" | "*2, or *1 as errors" | "Either"
}

pub fn find(name: Str) -> Known? {
  Known.all.first_where(known => known.title == name or known.also.words().list().has(name))
}

// The type with a variable for each part, as in "Map a b".
pub fn Known.usage(self) -> Text { "{@title}{" a b"[..2 * @part_count]}" }
