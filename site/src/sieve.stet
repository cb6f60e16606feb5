// Picks the rows that "Find a chest" leaves in the list.
import ./chest { Chest }
import ./passage { Excerpt, Passage, characters_of }
import ./toy { name_of }

// What may be looked in for one chest. A locked letter is left out, since even a row that stayed
// would give one of its words away.
pub type Searchable { names: List<Passage>, letter: Passage? }

pub fn Searchable.new(chest: Chest, is_unlocked: Bool) -> Searchable {
  Searchable {
    names: [
      Passage(chest.letter.subject()),
      Passage(name_of(chest.pair.left)),
      Passage(name_of(chest.pair.right)),
    ],
    letter: if is_unlocked { Passage(chest.letter.message) } else { none },
  }
}

pub type Showing = hidden | plain | quoting(Excerpt)

pub fn Searchable.showing(self, typed: Passage) -> Showing {
  if typed.is_blank() { return :plain }
  if @letter is some(letter) and letter.excerpt(typed) is some(excerpt) { return :quoting(excerpt) }
  if @names.any(name => name.has(typed)) { :plain } else { :hidden }
}

pub proof fn an_empty_field_hides_nothing(chest: Chest, is_unlocked: Bool, typed: Passage) {
  claim if typed.is_blank() { Searchable(chest, is_unlocked).showing(typed) == :plain }
}

pub proof fn a_row_stays_just_if_it_has_the_text(chest: Chest, is_unlocked: Bool, typed: Passage) {
  spec is_in_letter = is_unlocked and Passage(chest.letter.message).has(typed)
  spec is_in_a_name = Passage(chest.letter.subject()).has(typed)
    or Passage(name_of(chest.pair.left)).has(typed)
    or Passage(name_of(chest.pair.right)).has(typed)
  claim if Searchable(chest, is_unlocked) returns row and row.showing(typed) returns showing {
    (showing != :hidden) == (typed.is_blank() or is_in_a_name or is_in_letter)
      and (showing is :quoting(_)) == is_in_letter
  }
}

pub proof fn a_row_quotes_only_its_own_letter(chest: Chest, is_unlocked: Bool, typed: Passage) {
  claim if Searchable(chest, is_unlocked) returns row and row.showing(typed) returns showing {
    if showing is :quoting(excerpt) {
      is_unlocked and excerpt.is_taken_from(characters_of(chest.letter.message))
    }
  }
}

// No guess at a locked letter's words can be tested, since any other letter would look the same.
pub proof fn a_locked_letter_gives_nothing_away(one: Chest, other: Chest, typed: Passage) {
  require one.pair == other.pair and one.letter.from == other.letter.from
  claim if Searchable(one, false) returns row and Searchable(other, false) returns other_row {
    row.showing(typed) == other_row.showing(typed)
  }
}
