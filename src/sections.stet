// Gathers the sections that are placed into parts, and finds those that are missing.
import ./geometry { Point }
import ./parts { Part, Parts, SectionName }
import ./symbols { Letter }

// Returns the first placed section of each part, in the order of their names.
pub fn firsts(placed: [Part]) -> List<Part> {
  // Each part is there just once.
  claim every part in placed { result.count(first => first.name == part.name) == 1 }
  claim every first in result { is_first(placed, first) }

  var ordered = placed.sorted_by(part => part.section_name().sort_key())
  ordered.dedup_by(part => part.name)
  ordered
}

spec fn is_first(placed: [Part], first: Part) -> Bool {
  placed.has(first) and every part in placed {
    if part.name == first.name { (first.section else 'A') <= (part.section else 'A') }
  }
}

// Whether this part's symbol has a section with that letter, which is nowhere among `placed`.
pub spec fn lacks(placed: [Part], part: Part, letter: Letter) -> Bool {
  part.symbol.letters().has(letter)
    and every other in placed { other.name != part.name or other.section != letter }
}

// A section that isn't placed, and where its part's first placed letter is.
pub data Gap { missing: SectionName, at: Point }

pub spec fn is_gap(placed: [Part], gap: Gap) -> Bool {
  gap.missing.section is some(letter) and any part in placed {
    part.name == gap.missing.name
      and lacks(placed, part, letter)
      and is_first(placed, part)
      and part.at == gap.at
  }
}

// They're in the order of their parts' names, and then of their letters.
pub fn gaps(parts: Parts) -> List<Gap> {
  claim every part in parts.all {
    every letter: Letter {
      if lacks(parts.all, part, letter) {
        any gap in result {
          gap.missing.name == part.name and gap.missing.section == letter
        }
      }
    }
  }

  claim every gap in result { is_gap(parts.all, gap) }

  lettered = parts.all.filter(part => part.section is not none)
  placed = Set.of(lettered.map(part => part.section_name()))
  firsts(lettered)
    .flat_map(first => first.symbol.letters().map(letter => Gap {
      missing: SectionName { name: first.name, section: letter },
      at: first.at,
    }))
    .filter(gap => not placed.has(gap.missing))
}
