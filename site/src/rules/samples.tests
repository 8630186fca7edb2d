// Generated signatures. They use few names, so that the same ones often meet.

pub type Letter = first | second | third
pub type Leaf = variable(Letter) | blank | int | float | text

pub type Inner =
  | leaf(Leaf)
  | list(Leaf)
  | pair(Leaf, Leaf)
  | triple(Leaf, Leaf, Leaf)
  | maybe(Leaf)
  | function(Leaf, Leaf)

pub type Outer =
  | plain(Inner)
  | list(Inner)
  | pair(Inner, Inner)
  | triple(Inner, Inner, Inner)
  | maybe(Inner)
  | function(Inner, Inner)

pub const usual_letters: List<Text> = ["a", "b", "c"]

fn Leaf.write(self, letters: [Text]) -> Text {
  match self {
    :variable(letter) => letters[Int(letter)]
    :blank => "_"
    :int => "Int"
    :float => "Float"
    :text => "Text"
  }
}

fn Inner.write(self, letters: [Text]) -> Text {
  match self {
    :leaf(x) => x.write(letters)
    :list(x) => "[{x.write(letters)}]"
    :pair(x, y) => "({x.write(letters)}, {y.write(letters)})"
    :triple(x, y, z) => "({x.write(letters)}, {y.write(letters)}, {z.write(letters)})"
    :maybe(x) => "(Maybe {x.write(letters)})"
    :function(x, y) => "({x.write(letters)} -> {y.write(letters)})"
  }
}

pub fn Outer.write(self, letters: [Text] = usual_letters) -> Text {
  match self {
    :plain(x) => x.write(letters)
    :list(x) => "[{x.write(letters)}]"
    :pair(x, y) => "({x.write(letters)}, {y.write(letters)})"
    :triple(x, y, z) => "({x.write(letters)}, {y.write(letters)}, {z.write(letters)})"
    :maybe(x) => "(Maybe {x.write(letters)})"
    :function(x, y) => "({x.write(letters)} -> {y.write(letters)})"
  }
}
