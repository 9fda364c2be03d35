// Decides which name each part and each group asks for, and reports those that had to change.
// names.stet settles who gets what.

import ./entries { Group, Part, Rename }
import ./names { MaxLength, Name, Wish }

// The names all fit, and differ even to a tool that ignores case.
pub spec fn are_usable(given: [Text], max_length: Int) -> Bool {
  every j, name in given {
    names.fits_layout_tool(name, max_length)
      and every i in 0..j { name.lower_ascii() != given[i].lower_ascii() }
  }
}

// A part that has some part's reference as its name was drawn with that name.
pub spec fn have_no_false_reference(parts: [Part], max_length: Int) -> Bool {
  every part in parts {
    every other in parts {
      if names.passes_for(part.name, other.reference, max_length) { part.name == part.reference }
    }
  }
}

// The same of groups, going by their first labels.
pub spec fn have_no_false_label(named: [Group], max_length: Int) -> Bool {
  every group in named {
    every other in named {
      if other.labels.first() is some(label)
          and names.passes_for(group.name, label.text, max_length) {
        group.labels.first() is some(own) and group.name == own.text
      }
    }
  }
}

pub fn name_parts(take unnamed: List<Part>, max_length: MaxLength) -> List<Part> {
  claim if succeeds { are_usable(result.map(part => part.name), max_length) }
  claim if succeeds { have_no_false_reference(result, max_length) }
  claim if succeeds {
    result.size == (old unnamed).size
      and every at, part in result { part == Part { ..(old unnamed)[at], name: part.name } }
  }

  uses = count_uses(unnamed.map(part => part.reference))
  wishes = unnamed.map(part => wish_for(part.reference, part.path, uses))
  for at, name in take names.assign(wishes, max_length) { unnamed[at].name = name }

  unnamed
}

pub fn name_groups(take unnamed: List<Group>, max_length: MaxLength) -> List<Group> {
  claim if succeeds { are_usable(result.map(group => group.name), max_length) }
  claim if succeeds { have_no_false_label(result, max_length) }
  claim if succeeds {
    result.size == (old unnamed).size
      and every at, group in result { group.pins == (old unnamed)[at].pins }
  }

  uses = count_uses(unnamed.filter_map(group => group.labels.first()?.text))
  wishes = unnamed.map(group => {
    if group.labels.first() is some(label) {
      wish_for(label.text, label.path, uses)
    } else {
      Wish { name: "N_{group.pins[0].part}_{group.pins[0].pin}", drawn: none }
    }
  })

  for at, name in names.assign(wishes, max_length) { unnamed[at].name = name }

  unnamed
}

fn count_uses(drawn: [Name]) -> Map<Text, Int> {
  var uses = Map<Text, Int>()
  for name in drawn { uses.increment(name) }

  uses
}

// A name that's wanted more than once gets its path too, so R1 in /left/filter becomes
// R1_left_filter. The path goes last, since shortening cuts from the end.
fn wish_for(name: Name, path: Str?, uses: Map<Text, Int>) -> Wish {
  if uses[name] > 1 and path is some(below) and below != "/" {
    Wish { name: name + below.replace("/", "_"), drawn: name }
  } else {
    Wish { name, drawn: name }
  }
}

// Every name that isn't the drawn one is reported.
pub spec fn reports_each_change(renamed: [Rename], parts: [Part], named: [Group]) -> Bool {
  (every part in parts {
    part.name == part.reference
      or renamed.has(Rename { kind: :part, path: part.path, from: part.reference, to: part.name })
  })
    and every group in named {
      if group.labels.first() is some(label) and group.name != label.text {
        renamed.has(Rename { kind: :group, path: label.path, from: label.text, to: group.name })
      }
    }
}

pub fn renames(parts: [Part], named: [Group]) -> List<Rename> {
  claim reports_each_change(result, parts, named)

  var changed = List<Rename>()
  for part in parts {
    if part.name != part.reference {
      changed.push(Rename { kind: :part, path: part.path, from: part.reference, to: part.name })
    }
  }

  for group in named {
    if group.labels.first() is some(label) and group.name != label.text {
      changed.push(Rename { kind: :group, path: label.path, from: label.text, to: group.name })
    }
  }

  changed
}
