// Chooses the one name under which a file with several is counted.
//
// Nothing shows which name came first, so the choice is the one that counts for least. Any other
// would let a new link raise the count, as by giving vendor/a.c the name src/a.c, or notes.txt the
// name notes.c.
import ./languages { Language }

// How a file would be treated if it had just this name.
pub data Name { language: Language?, is_deducted: Bool, is_generated: Bool = false }
  where is_deducted or not is_generated

// Returns the position of the name to use, or none if the names disagree about the language.
pub fn choose(names: [Name]) -> Size? {
  require not names.is_empty()
  claim (result is not none) == every name in names { name.language == names[0].language }
  claim if result is some(chosen) {
    chosen < names.size and every name in names {
      name.language == names[chosen].language and if name.is_deducted { names[chosen].is_deducted }
    }
  }

  claim if result is some(chosen) and names.any(name => name.is_generated) {
    names[chosen].is_generated
  }

  if names.any(name => name.language != names[0].language) { return none }
  names.find_where(name => name.is_generated) else names.find_where(name => name.is_deducted) else 0
}

const own_c = Name { language: :c, is_deducted: false }

expect choose([own_c, own_c]) == 0
expect choose([own_c, Name { language: :c, is_deducted: true }]) == 1
expect choose([own_c, Name { language: each(none, some(:go)), is_deducted: false }]) is none
