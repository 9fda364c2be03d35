// Chooses names that the layout tool accepts, and can tell apart.

pub type Name = Text where not it.is_empty(), "can't be empty"
pub type MaxLength = Int where it >= 1, "must be 1 or more"

// The name that a part or a group would like. One that a person drew has first pick, ahead of one
// that this program made up.
pub data Wish { name: Name, is_drawn: Bool }

pub data OutOfNames { wish: Text, max_length: Int }

pub OutOfNames is Shown {
  fn text(self) -> LogLine { "--max-name {@max_length} leaves no free name for {@wish}" }
}

fn is_allowed(byte: u8) -> Bool {
  byte is 'A'..='Z' | 'a'..='z' | '0'..='9' | '_' | '+' | '-' | '.'
}

fn is_acceptable(name: Str, max_length: MaxLength) -> Bool {
  1 <= name.size <= max_length and name.bytes.all(byte => is_allowed(byte))
}

// The same rule for the claims, kept apart so that a slip above can't change what's proved.
pub spec fn fits_layout_tool(name: [u8], max_length: Int) -> Bool {
  name.size > 0 and name.size <= max_length and every byte in name {
    byte.is_letter() or byte.is_digit() or byte == '_' or byte == '+' or byte == '-' or byte == '.'
  }
}

spec fn has_first_pick(wishes: [Wish], at: Int, max_length: Int) -> Bool {
  wish = wishes.get(at) else return false
  wish.is_drawn and fits_layout_tool(wish.name, max_length) and every earlier in wishes[..at] {
    not earlier.is_drawn or earlier.name.lower_ascii() != wish.name.lower_ascii()
  }
}

// Returns a name for each wish. If two ask for the same one, the earlier gets it.
pub fn assign(wishes: [Wish], max_length: MaxLength) -> List<Text> {
  claim if succeeds { result.size == wishes.size }

  // No two names are the same, even to a tool that ignores case.
  claim if succeeds {
    every i, name in result {
      every j in 0..i { name.lower_ascii() != result[j].lower_ascii() }
    }
  }

  // Every name fits.
  claim if succeeds {
    every name in result { fits_layout_tool(name, max_length) }
  }

  // A drawn name that fits is kept, unless the same one was drawn earlier.
  claim if succeeds {
    every at, wish in wishes {
      if has_first_pick(wishes, at, max_length) { result[at] == wish.name }
    }
  }

  // Each name that's spoken for, in lower case, with the position of the wish that has it.
  var owners = Map<Text, Size>()
  for at, wish in wishes {
    invariant every name, owner in owners {
      owner < at and wishes[owner].is_drawn and wishes[owner].name.lower_ascii() == name
    }

    invariant every i in 0..at {
      if has_first_pick(wishes, i, max_length) { owners.get(wishes[i].name.lower_ascii()) == i }
    }

    if wish.is_drawn and is_acceptable(wish.name, max_length) {
      _ = owners.get_or_insert(wish.name.lower_ascii(), at)
    }
  }

  var names = List<Text>(), counters = Counters()
  for at, wish in wishes {
    invariant names.size == at
    invariant every i, each in wishes {
      if has_first_pick(wishes, i, max_length) {
        owners.get(each.name.lower_ascii()) == i and (i >= at or names[i] == each.name)
      }
    }

    invariant every i, name in names { owners.get(name.lower_ascii()) == i }

    if is_acceptable(wish.name, max_length) and owners.get(wish.name.lower_ascii()) == at {
      names.push(wish.name)
    } else {
      name = free_name(wish.name, max_length, owners, edit counters)
      owners[name.lower_ascii()] = at
      names.push(name)
    }
  }

  names
}

// The next number to try, for each stem and count of digits. Without it, thousands of names that
// shorten to one stem would each search from 2.
type Counters = Map<(Text, Int), Int>

// Shortens a name to fit. If that's taken, it shortens it further to make room for _2, _3 and so
// on.
fn free_name(
  wish: Name,
  max_length: MaxLength,
  owners: Map<Text, Size>,
  edit counters: Counters,
) -> Text {
  claim if succeeds {
    is_acceptable(result, max_length) and not owners.has(result.lower_ascii())
  }

  cleaned = with_allowed_characters(wish)
  shortened = cleaned.first_bytes(max_length)
  if not owners.has(shortened.lower_ascii()) { return shortened }

  for digits in 1..max_length - 1 {
    stem = cleaned.first_bytes(max_length - 1 - digits)
    edit next = counters.get_or_insert((stem.lower_ascii(), digits), max(2, 10.pow(digits - 1)))
    while "{next}".size == digits {
      name = "{stem}_{next}"
      next += 1
      if not owners.has(name.lower_ascii()) { return name }
    }
  }

  fail OutOfNames { wish, max_length }
}

// Replaces each character that isn't allowed with an underscore.
fn with_allowed_characters(name: Name) -> Text {
  claim result.size >= 1 and result.bytes.all(byte => is_allowed(byte))

  var cleaned = ""
  for char in name.chars {
    cleaned.push(if u8.of(Int(char)) is some(byte) and is_allowed(byte) { byte } else { '_' })
  }

  cleaned
}
