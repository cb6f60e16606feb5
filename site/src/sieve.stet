// Picks the rows that "Find a chest" leaves in the list.
import ./chest { Chest }
import ./passage { Excerpt, Passage }
import ./toy { name_of }

// What may be looked in for one chest. A locked letter is left out, since even a row that stayed
// would give one of its words away.
pub type Searchable { names: List<Passage>, letter: Passage? }

pub fn Searchable.new(chest: Chest, is_unlocked: Bool) -> Searchable {
  Searchable {
    names: [
      Passage(chest.letter.subject()),
      Passage(name_of(chest.pair.left)),
      Passage(name_of(chest.pair.right)),
    ],
    letter: if is_unlocked { Passage(chest.letter.message) } else { none },
  }
}

pub type Showing = hidden | plain | quoting(Excerpt)

pub fn Searchable.showing(self, typed: Passage) -> Showing {
  if typed.is_blank() { return :plain }
  if @letter is some(letter) and letter.excerpt(typed) is some(excerpt) { return :quoting(excerpt) }
  if @names.any(name => name.has(typed)) { :plain } else { :hidden }
}
