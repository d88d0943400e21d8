// Gathers the sections that are placed into parts, and finds those that are missing.
import ./geometry { Point }
import ./parts { Name, Part, Parts, SectionName }
import ./symbols { Letter }

// Returns the first placed section of each part, in the order of their names.
pub fn firsts(placed: [Part]) -> List<Part> {
  // Each part is there just once.
  claim every part in placed {
    any first in result { first.name == part.name }
  }

  claim every i in 0..result.size {
    every j in 0..i { result[i].name != result[j].name }
  }

  claim every first in result { is_first(placed, first) }

  var found = Map<Name, Part>()
  for done, part in placed {
    invariant every name, first in found { first.name == name and is_first(placed[..done], first) }
    invariant every seen in placed[..done] { found.has(seen.name) }

    if found.get(part.name) is some(first) and (first.section else 'A') <= (part.section else 'A') {
      continue
    }

    found[part.name] = part
  }

  found.keys().sorted().map(name => found[name])
}

spec fn is_first(placed: [Part], first: Part) -> Bool {
  placed.has(first) and every part in placed {
    if part.name == first.name { (first.section else 'A') <= (part.section else 'A') }
  }
}

// Whether this part's symbol has a section with that letter, which is nowhere among `placed`.
pub spec fn lacks(placed: [Part], part: Part, letter: Letter) -> Bool {
  part.symbol.letters().has(letter)
    and every other in placed { other.name != part.name or other.section != letter }
}

// A section that isn't placed, and where its part's first placed letter is.
pub data Gap { missing: SectionName, at: Point }

pub spec fn is_gap(placed: [Part], gap: Gap) -> Bool {
  gap.missing.section is some(letter) and any part in placed {
    part.name == gap.missing.name
      and lacks(placed, part, letter)
      and is_first(placed, part)
      and part.at == gap.at
  }
}

// Whether every section that this part lacks is among those found.
spec fn names_gaps(found: [Gap], placed: [Part], part: Part) -> Bool {
  every letter: Letter {
    if lacks(placed, part, letter) {
      any gap in found {
        gap.missing.name == part.name and gap.missing.section == letter
      }
    }
  }
}

// They're in the order of their parts' names, and then of their letters.
pub fn gaps(parts: Parts) -> List<Gap> {
  claim every part in parts.all { names_gaps(result, parts.all, part) }
  claim every gap in result { is_gap(parts.all, gap) }

  lettered = parts.all.filter(part => part.section is not none)
  placed = Set.of(lettered.map(part => part.section_name()))
  prove every name: SectionName {
    if name.section is not none {
      placed.has(name) == any part in parts.all { part.section_name() == name }
    }
  }

  leaders = firsts(lettered)
  prove every first in leaders { is_first(parts.all, first) }
  prove every part in parts.all {
    if part.section is not none {
      any first in leaders { first.name == part.name and first.symbol == part.symbol }
    }
  }

  var found = List<Gap>()
  for done, first in leaders {
    invariant every gap in found { is_gap(parts.all, gap) }

    // The parts that are done have had all their gaps named.
    invariant every seen in leaders[..done] { names_gaps(found, parts.all, seen) }

    for count, letter in first.symbol.letters() {
      invariant every seen in leaders[..done] { names_gaps(found, parts.all, seen) }
      invariant every tried in first.symbol.letters()[..count] {
        if lacks(parts.all, first, tried) {
          any gap in found {
            gap.missing.name == first.name and gap.missing.section == tried
          }
        }
      }

      missing = SectionName { name: first.name, section: letter }
      if not placed.has(missing) { found.push(Gap { missing, at: first.at }) }
    }
  }

  found
}
