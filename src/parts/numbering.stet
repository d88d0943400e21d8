// The numbers that parts get by themselves.
part of parts

// Returns the first name that isn't taken, counting up from `first`.
fn free_name(taken: Set<PartName>, first: PartName) -> PartName {
  claim not taken.has(result) and result.prefix == first.prefix

  var name = first
  while taken.has(name) { name.number += 1 }
  name
}

fn lowest_free_name(taken: [PartName], prefix: Prefix) -> PartName {
  claim not taken.has(result)

  free_name(Set.of(taken), PartName { prefix, number: 1 })
}

// Numbers the unlocked parts afresh: sheet by sheet, from left to right, and then from the top. A
// part takes its turn at the first of its sections.
pub fn Parts.renumber(edit self) {
  claim keeps_groups(old @sections, @sections)

  // A locked part stays just as it was, and any other changes only its number.
  claim every i, section in old @sections {
    if section.is_locked { @sections[i] == section }
  }

  claim every i, section in old @sections {
    @sections[i] == Section {
      ..section,
      part_name: PartName { ..section.part_name, number: @sections[i].part_name.number },
    }
  }

  names = names_in_reading_order(@sections)
  @sections = @sections.map(section => Section { ..section, part_name: names[section.part_name] })
}

// Returns the new name for each old one.
fn names_in_reading_order(sections: [Section]) -> Map<PartName, PartName> {
  claim every section in sections {
    result.has(section.part_name)
      and (not section.is_locked or result[section.part_name] == section.part_name)
  }

  claim is_renumbering(result)

  var names = Map<PartName, PartName>()
  for done, section in sections {
    invariant every was, name in names { name == was }
    invariant every seen in sections[..done] { not seen.is_locked or names.has(seen.part_name) }

    if section.is_locked { names[section.part_name] = section.part_name }
  }

  var taken = Set.of(names.keys()), latest = Map<Prefix, Number>()
  order = sections.map(section => (section.at, section.part_name)).sorted_by(((at, _)) => at)
  for done, (_, was) in order {
    invariant is_renumbering(names)
    invariant every _, name in names { taken.has(name) }
    invariant every seen in order[..done] { names.has(seen.1) }
    invariant every section in sections {
      if section.is_locked { names.get(section.part_name) == section.part_name }
    }

    if names.has(was) { continue }
    name = free_name(taken, PartName { ..was, number: latest.get(was.prefix) else 1 })
    taken.add(name)
    latest[was.prefix] = name.number
    names[was] = name
  }

  names
}

// Each name keeps its prefix, and no two become one.
spec fn is_renumbering(names: Map<PartName, PartName>) -> Bool {
  every was, name in names {
    name.prefix == was.prefix
      and every other_was, other in names { other_was == was or other != name }
  }
}
