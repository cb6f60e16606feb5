// A chest is two locks and a letter. Twelve of them come with the page.
import ./boards { Pair }
import ./carried { Carried }
import ./letter { Letter }
import ./toy { Toy }

// A trial is the workshop's "Try it first". Only a friend's chest is listed, or can be answered.
pub type Origin = shelf | friend | trial

// The id is a number on the shelf, or else what follows the # in the chest's link. Only a reply
// carries a match.
pub data Chest {
  key id: Text,
  origin: Origin,
  pair: Pair,
  letter: Letter,
  carried: Carried? = none,
}

pub const shelf: List<Chest> = [
  from_pip(
    1,
    :stick,
    :corner,
    "You got in! I'm Pip, and I live under the building blocks. I've left a note in every chest on this shelf.",
  ),
  from_pip(
    2,
    :block,
    :boot,
    "Block said that he had nothing in common with Boot. They've been sharing a bunk all along.",
  ),
  from_pip(
    3,
    :domino,
    :tee,
    "Color a Tee like a chessboard, and it's three of one color and one of the other. A Domino is always one of each. That's why one Tee would never do.",
  ),
  from_pip(
    4,
    :tee,
    :zigzag,
    "Nobody said it had to be a rectangle. Most of my favorite things have bits sticking out.",
  ),
  from_pip(
    5,
    :rod,
    :zigzag,
    "Rod goes straight there, and Zigzag takes the scenic route. They cover the same ground.",
  ),
  from_pip(
    6,
    :mitten,
    :cup,
    "Mittens, and a cup of something hot. You're halfway along the shelf, so you've earned both.",
  ),
  from_pip(
    7,
    :bird,
    :star,
    "The Bird has always wanted to be a Star. It only needed a friend to try it with.",
  ),
  from_pip(
    8,
    :corner,
    :star,
    "Five threes are three fives. I knew that, but I'd never seen it before.",
  ),
  from_pip(
    9,
    :block,
    :tee,
    "When I'm stuck, I turn round and round until something fits. It works for tiles too.",
  ),
  from_pip(
    10,
    :hammer,
    :star,
    "I once tried to open this one with a real hammer. That's when I saw the stars.",
  ),
  from_pip(
    11,
    :stick,
    :stairs,
    "Thirty squares! I had to sit down on the Stairs for a bit. There's just one chest to go.",
  ),
  from_pip(
    12,
    :bracket,
    :stairs,
    "This is my last note. Two friends can be made of quite different pieces, and still fill the same place. Now go and lock a message for one of yours.",
  ),
]

fn from_pip(number: Int, left: Toy, right: Toy, message: Str) -> Chest {
  Chest {
    id: "{number}",
    origin: :shelf,
    pair: Pair { left: left.shape(), right: right.shape() },
    letter: Letter { from: "Pip", message },
  }
}

// The chest that comes after this one on the shelf.
pub fn Chest.next(self) -> Chest? { shelf.get(try shelf.find(self) + 1) }
