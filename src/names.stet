// Chooses names that the layout tool accepts, and can tell apart.

pub type Name = Text where not it.is_empty(), "can't be empty"
pub type MaxLength = Int where it >= 1, "must be 1 or more"

// The name that a part or a group would like, and the one that a person drew it with, if any. A
// wish for the drawn name has first pick, ahead of one that this program made up.
pub data Wish { name: Name, drawn: Name? }

pub data OutOfNames { wish: Text, max_length: Int }

pub OutOfNames is Shown {
  fn text(self) -> LogLine { "--max-name {@max_length} leaves no free name for {@wish}" }
}

fn is_allowed(byte: u8) -> Bool {
  byte is 'A'..='Z' | 'a'..='z' | '0'..='9' | '_' | '+' | '-' | '.'
}

fn is_acceptable(name: Str, max_length: MaxLength) -> Bool {
  1 <= name.size <= max_length and name.bytes.all(byte => is_allowed(byte))
}

// The same rule for the claims, kept apart so that a slip above can't change what's proved.
pub spec fn fits_layout_tool(name: [u8], max_length: Int) -> Bool {
  name.size > 0 and name.size <= max_length and every byte in name {
    byte.is_letter() or byte.is_digit() or byte == '_' or byte == '+' or byte == '-' or byte == '.'
  }
}

// The name is one that was drawn and fits, even to a tool that ignores case.
pub spec fn passes_for(name: Text, drawn: Text, max_length: Int) -> Bool {
  fits_layout_tool(drawn, max_length) and name.lower_ascii() == drawn.lower_ascii()
}

// In lower case, this is a drawn name that fits.
spec fn is_drawn(key: Text, wishes: [Wish], max_length: Int) -> Bool {
  any wish in wishes {
    wish.drawn is some(drawn) and fits_layout_tool(drawn, max_length) and drawn.lower_ascii() == key
  }
}

spec fn is_whole(name: Text, wish: Wish) -> Bool {
  wish.drawn is not none
    and with_allowed_characters(wish.name) returns _
    and name == with_allowed_characters(wish.name)
}

// Whatever was drawn has its whole name if that fits, unless it's a drawn name, or an earlier wish
// has it as its own whole name.
spec fn keep_whole_names(names: [Text], wishes: [Wish], max_length: Int) -> Bool {
  names.size <= wishes.size and every at, name in names {
    if wishes[at].drawn is not none
        and with_allowed_characters(wishes[at].name) returns whole
        and whole.size <= max_length {
      name == whole or is_drawn(whole.lower_ascii(), wishes, max_length) or any i in 0..at {
        is_whole(names[i], wishes[i]) and names[i].lower_ascii() == whole.lower_ascii()
      }
    }
  }
}

spec fn has_first_pick(wishes: [Wish], at: Int, max_length: Int) -> Bool {
  wish = wishes.get(at) else return false
  wish.drawn == wish.name
    and fits_layout_tool(wish.name, max_length)
    and every earlier in wishes[..at] {
      earlier.drawn != earlier.name or earlier.name.lower_ascii() != wish.name.lower_ascii()
    }
}

// Returns a name for each wish, in three rounds: drawn names, whole names, and the rest. If two ask
// for the same one in a round, the earlier gets it.
pub fn assign(wishes: [Wish], max_length: MaxLength) -> List<Text> {
  claim if succeeds { result.size == wishes.size }

  // No two names are the same, even to a tool that ignores case.
  claim if succeeds {
    every i, name in result {
      every j in 0..i { name.lower_ascii() != result[j].lower_ascii() }
    }
  }

  // Every name fits.
  claim if succeeds {
    every name in result { fits_layout_tool(name, max_length) }
  }

  // A drawn name that fits is kept, unless the same one was drawn earlier.
  claim if succeeds {
    every at, wish in wishes {
      if has_first_pick(wishes, at, max_length) { result[at] == wish.name }
    }
  }

  // A drawn name that fits goes to nothing that was drawn with another name or none.
  claim if succeeds {
    every at, name in result {
      every other in wishes {
        if other.drawn is some(drawn) and passes_for(name, drawn, max_length) {
          wishes[at].drawn == name
        }
      }
    }
  }

  // A cut or numbered name never takes a whole one.
  claim if succeeds { keep_whole_names(result, wishes, max_length) }

  // Each name that's spoken for, in lower case, with the position of the wish that has it. A drawn
  // name that isn't wished for is set aside, also in lower case.
  var owners = Map<Text, Size>(), set_aside = Set<Text>()
  for at, wish in wishes {
    invariant every name, owner in owners {
      owner < at
        and wishes[owner].drawn == wishes[owner].name
        and wishes[owner].name.lower_ascii() == name
    }

    invariant every each in wishes[..at] {
      if each.drawn is some(drawn) and fits_layout_tool(drawn, max_length) {
        owners.has(drawn.lower_ascii()) or set_aside.has(drawn.lower_ascii())
      }
    }

    invariant every i in 0..at {
      if has_first_pick(wishes, i, max_length) { owners.get(wishes[i].name.lower_ascii()) == i }
    }

    if wish.drawn is some(drawn) and is_acceptable(drawn, max_length) {
      if drawn == wish.name {
        _ = owners.get_or_insert(drawn.lower_ascii(), at)
      } else {
        set_aside.add(drawn.lower_ascii())
      }
    }
  }

  // Whole names go next. The rest stay empty for now.
  var names = List<Text>()
  for at, wish in wishes {
    invariant names.size == at
    invariant every i, each in wishes {
      if has_first_pick(wishes, i, max_length) {
        owners.get(each.name.lower_ascii()) == i and (i >= at or names[i] == each.name)
      }
    }

    invariant are_owned(names, owners, max_length)
    invariant spare_drawn_names(names, wishes, owners, set_aside, max_length)
    invariant keep_whole_names(names, wishes, max_length)
    invariant every key in set_aside { is_drawn(key, wishes, max_length) }
    invariant every key, owner in owners {
      wishes.get(owner) is some(each)
        and ((each.drawn == each.name and is_drawn(key, wishes, max_length))
          or (owner < at and is_whole(names[owner], each) and names[owner].lower_ascii() == key))
    }

    if is_acceptable(wish.name, max_length) and owners.get(wish.name.lower_ascii()) == at {
      names.push(wish.name)
      continue
    }

    whole = with_allowed_characters(wish.name)
    if wish.drawn is not none
        and whole.size <= max_length
        and is_free(whole, wish, owners, set_aside) {
      owners[whole.lower_ascii()] = at
      names.push(whole)
    } else {
      names.push("")
    }
  }

  // Only now may a name be cut or numbered.
  var counters = Counters()
  for at, wish in wishes {
    invariant names.size == wishes.size and every name in names[..at] { not name.is_empty() }
    invariant every i, each in wishes {
      if has_first_pick(wishes, i, max_length) { names[i] == each.name }
    }

    invariant are_owned(names, owners, max_length)
    invariant spare_drawn_names(names, wishes, owners, set_aside, max_length)
    invariant keep_whole_names(names, wishes, max_length)

    if names[at].is_empty() {
      name = free_name(wish, max_length, owners, set_aside, edit counters)
      owners[name.lower_ascii()] = at
      names[at] = name
    }
  }

  names
}

// Each name that's been chosen fits, and is spoken for by its own wish.
spec fn are_owned(names: [Text], owners: Map<Text, Size>, max_length: Int) -> Bool {
  every at, name in names {
    name.is_empty() or (fits_layout_tool(name, max_length) and owners.get(name.lower_ascii()) == at)
  }
}

// Each drawn name that fits is spoken for or set aside, and has gone to nothing else.
spec fn spare_drawn_names(
  names: [Text],
  wishes: [Wish],
  owners: Map<Text, Size>,
  set_aside: Set<Text>,
  max_length: Int,
) -> Bool {
  names.size <= wishes.size and every each in wishes {
    if each.drawn is some(drawn) and fits_layout_tool(drawn, max_length) {
      (owners.has(drawn.lower_ascii()) or set_aside.has(drawn.lower_ascii()))
        and every i, name in names {
          name.lower_ascii() != drawn.lower_ascii() or wishes[i].drawn == name
        }
    }
  }
}

// The next number to try, for each stem and count of digits. Without it, thousands of names that
// shorten to one stem would each search from 2.
type Counters = Map<(Text, Int), Int>

// Shortens a name to fit. If that's taken, it shortens it further to make room for _2, _3 and so
// on.
fn free_name(
  wish: Wish,
  max_length: MaxLength,
  owners: Map<Text, Size>,
  set_aside: Set<Text>,
  edit counters: Counters,
) -> Text {
  claim if succeeds {
    is_acceptable(result, max_length) and not owners.has(result.lower_ascii())
  }

  claim if succeeds {
    wish.drawn == result or not set_aside.has(result.lower_ascii())
  }

  cleaned = with_allowed_characters(wish.name)
  shortened = cleaned.first_bytes(max_length)
  if is_free(shortened, wish, owners, set_aside) { return shortened }

  for digits in 1..max_length - 1 {
    stem = cleaned.first_bytes(max_length - 1 - digits)
    edit next = counters.get_or_insert((stem.lower_ascii(), digits), max(2, 10.pow(digits - 1)))
    while "{next}".size == digits {
      name = "{stem}_{next}"
      next += 1
      if is_free(name, wish, owners, set_aside) { return name }
    }
  }

  fail OutOfNames { wish: wish.name, max_length }
}

// A name that's set aside is free only for what was drawn with it.
fn is_free(name: Str, wish: Wish, owners: Map<Text, Size>, set_aside: Set<Text>) -> Bool {
  key = name.lower_ascii()
  not owners.has(key) and (wish.drawn == name or not set_aside.has(key))
}

// Replaces each character that isn't allowed with an underscore.
fn with_allowed_characters(name: Name) -> Text {
  claim result.size >= 1 and result.bytes.all(byte => is_allowed(byte))
  claim if name.bytes.all(byte => is_allowed(byte)) { result == name }

  if name.bytes.all(byte => is_allowed(byte)) { return name }

  var cleaned = ""
  for char in name.chars {
    cleaned.push(if u8.of(Int(char)) is some(byte) and is_allowed(byte) { byte } else { '_' })
  }

  cleaned
}
