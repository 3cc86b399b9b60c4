// Chooses the one link under which a file with several is counted.
//
// Nothing shows which link came first, so the choice is the one that counts for least. Any other
// would let a new link raise the count, as src/a.c would if it were linked to vendor/a.c, or
// notes.c to notes.txt.
import ./languages { Language }

// How a file would be treated if it had just this link.
pub data Link {
  language: Language?,
  is_deducted: Bool,
  is_generated: Bool = false,
  is_excluded: Bool = false,
} where is_deducted or not is_generated

// A file is counted under one link, or under none. That's if --exclude matches any of them, or else
// if they disagree about its language.
pub type Choice = counted(position: Size) | excluded(position: Size) | disputed

pub fn choose(links: [Link]) -> Choice {
  require not links.is_empty()
  claim (result is :excluded(_)) == links.any(link => link.is_excluded)
  claim if result is :excluded(at) { at < links.size and links[at].is_excluded }
  claim (result is :counted(_))
    == every link in links { not link.is_excluded and link.language == links[0].language }
  claim if result is :counted(chosen) {
    chosen < links.size and every link in links {
      link.language == links[chosen].language and if link.is_deducted { links[chosen].is_deducted }
    }
  }

  claim if result is :counted(chosen) and links.any(link => link.is_generated) {
    links[chosen].is_generated
  }

  if links.find_where(link => link.is_excluded) is some(first) { return :excluded(first) }
  if links.any(link => link.language != links[0].language) { return :disputed }

  generated = links.find_where(link => link.is_generated)
  :counted(generated else links.find_where(link => link.is_deducted) else 0)
}

const own_c = Link { language: :c, is_deducted: false }
const own_go = Link { language: :go, is_deducted: false }

expect choose([own_c, own_c]) == :counted(0)
expect choose([own_c, Link { language: :c, is_deducted: true }]) == :counted(1)
expect choose([own_c, Link { language: each(none, some(:go)), is_deducted: false }]) is :disputed
expect choose([each(own_c, own_go), Link { ..own_c, is_excluded: true }]) == :excluded(1)
