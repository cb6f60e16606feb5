// Every shape of two to five squares has a name.
import ./shape { Shape }

pub table Toy | label: Str | sketch: Str {
  domino      | "Domino"   | "##"
  stick       | "Stick"    | "###"
  corner      | "Corner"   | "##/#."
  rod         | "Rod"      | "####"
  block       | "Block"    | "##/##"
  tee         | "Tee"      | "###/.#."
  zigzag      | "Zigzag"   | "##./.##"
  boot        | "Boot"     | "#./#./##"
  bird        | "Bird"     | ".##/##./.#."
  pole        | "Pole"     | "#####"
  hook        | "Hook"     | "####/#..."
  snake       | "Snake"    | "..##/###."
  mitten      | "Mitten"   | "##/##/#."
  hammer      | "Hammer"   | "###/.#./.#."
  cup         | "Cup"      | "#.#/###"
  bracket     | "Bracket"  | "#../#../###"
  stairs      | "Stairs"   | "#../##./.##"
  star        | "Star"     | ".#./###/.#."
  branch      | "Branch"   | ".#../####"
  swan        | "Swan"     | "##./.#./.##"
}

pub fn Toy.shape(self) -> Shape { Shape.parse(@sketch) else panic("every toy is a shape") }

const toy_shapes: List<Shape> = Toy.all.map(toy => toy.shape())

// A shape that someone drew, and that isn't a toy, is a doodle.
pub fn name_of(shape: Shape) -> Text {
  position = toy_shapes.find(shape) else return "Doodle"
  Toy.all[position].label
}
