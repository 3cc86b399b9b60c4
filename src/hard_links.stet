// Chooses the one link under which a file with several is counted.
//
// Nothing shows which link came first, so the choice is the one that counts for least. Any other
// would let a new link raise the count, as src/a.c would if it were linked to vendor/a.c, or
// notes.c to notes.txt.
import ./languages { Language }

// How a file would be treated if it had just this link.
pub data Link { language: Language?, is_deducted: Bool, is_generated: Bool = false }
  where is_deducted or not is_generated

// Returns the position of the link to use, or none if the links disagree about the language.
pub fn choose(links: [Link]) -> Size? {
  require not links.is_empty()
  claim (result is not none) == every link in links { link.language == links[0].language }
  claim if result is some(chosen) {
    chosen < links.size and every link in links {
      link.language == links[chosen].language and if link.is_deducted { links[chosen].is_deducted }
    }
  }

  claim if result is some(chosen) and links.any(link => link.is_generated) {
    links[chosen].is_generated
  }

  if links.any(link => link.language != links[0].language) { return none }
  links.find_where(link => link.is_generated) else links.find_where(link => link.is_deducted) else 0
}

const own_c = Link { language: :c, is_deducted: false }

expect choose([own_c, own_c]) == 0
expect choose([own_c, Link { language: :c, is_deducted: true }]) == 1
expect choose([own_c, Link { language: each(none, some(:go)), is_deducted: false }]) is none
