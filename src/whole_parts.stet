// Gathers the sections that are placed into parts, and finds those that are missing.
import ./geometry { Point }
import ./parts { PartName, Parts, Section, SectionName }
import ./symbols { Letter }

// Returns the first placed section of each part, in the order of their names.
pub fn firsts(placed: [Section]) -> List<Section> {
  // Each part is there just once.
  claim every section in placed {
    any first in result { first.part_name == section.part_name }
  }

  claim every i in 0..result.size {
    every j in 0..i { result[i].part_name != result[j].part_name }
  }

  claim every first in result { is_first(placed, first) }

  var found = Map<PartName, Section>()
  for done, section in placed {
    invariant every name, first in found {
      first.part_name == name and is_first(placed[..done], first)
    }

    invariant every seen in placed[..done] { found.has(seen.part_name) }

    if found.get(section.part_name) is some(first)
        and (first.letter else 'A') <= (section.letter else 'A') {
      continue
    }

    found[section.part_name] = section
  }

  found.keys().sorted().map(name => found[name])
}

spec fn is_first(placed: [Section], first: Section) -> Bool {
  placed.has(first) and every section in placed {
    if section.part_name == first.part_name { (first.letter else 'A') <= (section.letter else 'A') }
  }
}

// Whether this section's part should have one with that letter, which is nowhere among `placed`.
pub spec fn lacks(placed: [Section], section: Section, letter: Letter) -> Bool {
  section.symbol.letters().has(letter) and every other in placed {
    other.part_name != section.part_name or other.letter != letter
  }
}

// A section that isn't placed, and where its part's first placed letter is.
pub data Gap { missing: SectionName, at: Point }

pub spec fn is_gap(placed: [Section], gap: Gap) -> Bool {
  gap.missing.letter is some(letter) and any section in placed {
    section.part_name == gap.missing.part_name
      and lacks(placed, section, letter)
      and is_first(placed, section)
      and section.at == gap.at
  }
}

// Whether every letter that this section's part lacks is among those found.
spec fn names_gaps(found: [Gap], placed: [Section], section: Section) -> Bool {
  every letter: Letter {
    if lacks(placed, section, letter) {
      any gap in found {
        gap.missing.part_name == section.part_name and gap.missing.letter == letter
      }
    }
  }
}

// They're in the order of their parts' names, and then of their letters.
pub fn gaps(parts: Parts) -> List<Gap> {
  claim every section in parts.sections { names_gaps(result, parts.sections, section) }
  claim every gap in result { is_gap(parts.sections, gap) }

  lettered = parts.sections.filter(section => section.letter is not none)
  placed = Set.of(lettered.map(section => section.name()))
  prove every name: SectionName {
    if name.letter is not none {
      placed.has(name) == any section in parts.sections { section.name() == name }
    }
  }

  leaders = firsts(lettered)
  prove every first in leaders { is_first(parts.sections, first) }
  prove every section in parts.sections {
    if section.letter is not none {
      any first in leaders {
        first.part_name == section.part_name and first.symbol == section.symbol
      }
    }
  }

  var found = List<Gap>()
  for done, first in leaders {
    invariant every gap in found { is_gap(parts.sections, gap) }

    // The parts that are done have had all their gaps named.
    invariant every seen in leaders[..done] { names_gaps(found, parts.sections, seen) }

    for count, letter in first.symbol.letters() {
      invariant every seen in leaders[..done] { names_gaps(found, parts.sections, seen) }
      invariant every tried in first.symbol.letters()[..count] {
        if lacks(parts.sections, first, tried) {
          any gap in found {
            gap.missing.part_name == first.part_name and gap.missing.letter == tried
          }
        }
      }

      missing = SectionName { part_name: first.part_name, letter }
      if not placed.has(missing) { found.push(Gap { missing, at: first.at }) }
    }
  }

  found
}
