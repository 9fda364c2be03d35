// Chooses names that the layout tool accepts, and can tell apart.

part proofs/names

pub type Name = Text where not it.is_empty(), "can't be empty"
pub type MaxLength = Int where it >= 1, "must be 1 or more"

// The name that a part or a group would like, and the one that a person drew it with, if any. A
// wish for the drawn name has first pick, ahead of one that this program made up.
pub data Wish { name: Name, drawn: Name? }

pub data OutOfNames { wish: Text, max_length: Int }

pub OutOfNames is Shown {
  fn text(self) -> LogLine { "--max-name {@max_length} leaves no free name for {@wish}" }
}

fn is_allowed(byte: u8) -> Bool {
  byte is 'A'..='Z' | 'a'..='z' | '0'..='9' | '_' | '+' | '-' | '.'
}

fn is_acceptable(name: Str, max_length: MaxLength) -> Bool {
  1 <= name.size <= max_length and name.bytes.all(byte => is_allowed(byte))
}

// The same rule for the claims, kept apart so that a slip above can't change what's proved.
pub spec fn fits_layout_tool(name: [u8], max_length: Int) -> Bool {
  name.size > 0 and name.size <= max_length and every byte in name {
    byte.is_letter() or byte.is_digit() or byte == '_' or byte == '+' or byte == '-' or byte == '.'
  }
}

// The name is one that was drawn and fits, even to a tool that ignores case.
pub spec fn passes_for(name: Text, drawn: Text, max_length: Int) -> Bool {
  fits_layout_tool(drawn, max_length) and name.lower_ascii() == drawn.lower_ascii()
}

// In lower case, this is a drawn name that fits.
spec fn is_drawn(key: Text, wishes: [Wish], max_length: Int) -> Bool {
  any wish in wishes {
    wish.drawn is some(drawn) and fits_layout_tool(drawn, max_length) and drawn.lower_ascii() == key
  }
}

spec fn is_whole(name: Text, wish: Wish) -> Bool {
  wish.drawn is not none
    and with_allowed_characters(wish.name) returns _
    and name == with_allowed_characters(wish.name)
}

// Whatever was drawn has its whole name if that fits, unless it's a drawn name, or an earlier wish
// has it as its own whole name.
spec fn keep_whole_names(names: [Text], wishes: [Wish], max_length: Int) -> Bool {
  names.size <= wishes.size and every at, name in names {
    if wishes[at].drawn is not none
        and with_allowed_characters(wishes[at].name) returns whole
        and whole.size <= max_length {
      name == whole or is_drawn(whole.lower_ascii(), wishes, max_length) or any i in 0..at {
        is_whole(names[i], wishes[i]) and names[i].lower_ascii() == whole.lower_ascii()
      }
    }
  }
}

spec fn has_first_pick(wishes: [Wish], at: Int, max_length: Int) -> Bool {
  wish = wishes.get(at) else return false
  wish.drawn == wish.name
    and fits_layout_tool(wish.name, max_length)
    and every earlier in wishes[..at] {
      earlier.drawn != earlier.name or earlier.name.lower_ascii() != wish.name.lower_ascii()
    }
}

// Returns a name for each wish, in three rounds: drawn names, whole names, and the rest. If two ask
// for the same one in a round, the earlier gets it.
pub fn assign(wishes: [Wish], max_length: MaxLength) -> List<Text> {
  claim if succeeds { result.size == wishes.size }

  // No two names are the same, even to a tool that ignores case.
  claim if succeeds {
    every i, name in result {
      every j in 0..i { name.lower_ascii() != result[j].lower_ascii() }
    }
  }

  // Every name fits.
  claim if succeeds {
    every name in result { fits_layout_tool(name, max_length) }
  }

  // A drawn name that fits is kept, unless the same one was drawn earlier.
  claim if succeeds {
    every at, wish in wishes {
      if has_first_pick(wishes, at, max_length) { result[at] == wish.name }
    }
  }

  // A drawn name that fits goes to nothing that was drawn with another name or none.
  claim if succeeds {
    every at, name in result {
      every other in wishes {
        if other.drawn is some(drawn) and passes_for(name, drawn, max_length) {
          wishes[at].drawn == name
        }
      }
    }
  }

  // A cut or numbered name never takes a whole one.
  claim if succeeds { keep_whole_names(result, wishes, max_length) }

  var taken = Taken {}
  var names = give_drawn_names(wishes, max_length, edit taken)
  give_whole_names(edit names, wishes, max_length, edit taken)
  name_the_rest(names, wishes, max_length, edit taken)
}

// Round 1. A drawn name that fits goes to the first that asks for it, and is otherwise set aside.
// Returns none for each wish that has to wait.
fn give_drawn_names(wishes: [Wish], max_length: MaxLength, edit taken: Taken) -> List<Text?> {
  proved require taken.holders.size == 0
  claim are_sound(result, wishes, taken, max_length)
  claim have_only_drawn_names(result, wishes, taken, max_length)
  claim have_first_picks(result, wishes, max_length)

  var names = List<Text?>()
  for at, wish in wishes {
    invariant names.size == at and are_held(names, taken, max_length)
    invariant are_drawn_names_taken(wishes[..at], taken, max_length)
    invariant have_only_drawn_names(names, wishes, taken, max_length)

    names.push(none)
    if wish.drawn is some(drawn) and is_acceptable(drawn, max_length) {
      if drawn == wish.name and taken.is_free(drawn, wish) {
        taken.give(drawn, at)
        names[at] = drawn
      } else {
        taken.set_aside(drawn)
      }
    }
  }

  names
}

// Round 2. The rest of what was drawn gets its whole name, if that's short enough and is free.
fn give_whole_names(
  edit names: List<Text?>,
  wishes: [Wish],
  max_length: MaxLength,
  edit taken: Taken,
) {
  proved require are_sound(names, wishes, taken, max_length)
  proved require have_only_drawn_names(names, wishes, taken, max_length)
  claim are_sound(names, wishes, taken, max_length) and are_kept(old names, names)
  claim have_whole_names(names, wishes, max_length)

  for at, wish in wishes {
    invariant are_sound(names, wishes, taken, max_length) and are_kept(old names, names)
    invariant names[at..] == (old names)[at..]
    invariant have_whole_names(names[..at], wishes, max_length)
    invariant every key, _ in taken.holders {
      is_drawn(key, wishes, max_length) or is_a_whole_name(key, names[..at], wishes)
    }

    if names[at] is none and wish.drawn is not none {
      whole = with_allowed_characters(wish.name)
      if whole.size <= max_length and taken.is_free(whole, wish) {
        taken.give(whole, at)
        names[at] = whole
      }
    }
  }
}

// Round 3. Only now may a name be cut or numbered. Returns the names of all three rounds.
fn name_the_rest(
  take earlier: List<Text?>,
  wishes: [Wish],
  max_length: MaxLength,
  edit taken: Taken,
) -> List<Text> {
  proved require are_sound(earlier, wishes, taken, max_length)
  claim if succeeds {
    are_sound(as_chosen(result), wishes, taken, max_length)
      and are_kept(old earlier, as_chosen(result))
  }

  var names = List<Text>(), counters = Counters()
  for at, chosen in take earlier {
    invariant names.size == at
    invariant are_sound(as_chosen(names) + (old earlier)[at..], wishes, taken, max_length)

    if chosen is some(name) {
      names.push(name)
    } else {
      name = free_name(wishes[at], max_length, taken, edit counters)
      taken.give(name, at)
      names.push(name)
    }
  }

  names
}

// The names that are taken, in lower case, since the layout tool ignores case.
type Taken { holders: Map<Text, Holder> = Map() }

type Holder =
  | given_to(Size)  // the wish at this position
  | set_aside       // A drawn name is kept for what was drawn with it, even if nothing asks for it.

fn Taken.is_free(self, name: Str, wish: Wish) -> Bool {
  match @holders.get(name.lower_ascii()) {
    none => true
    some(:set_aside) => wish.drawn == name
    some(:given_to(_)) => false
  }
}

fn Taken.give(edit self, name: Str, to: Size) { @holders[name.lower_ascii()] = :given_to(to) }

fn Taken.set_aside(edit self, name: Str) {
  _ = @holders.get_or_insert(name.lower_ascii(), :set_aside)
}

// The next number to try, for each stem and count of digits. Without it, thousands of names that
// shorten to one stem would each search from 2.
type Counters = Map<(Text, Int), Int>

// Shortens a name to fit. If that's taken, it shortens it further to make room for _2, _3 and so
// on.
fn free_name(wish: Wish, max_length: MaxLength, taken: Taken, edit counters: Counters) -> Text {
  claim if succeeds {
    is_acceptable(result, max_length) and taken.is_free(result, wish)
  }

  cleaned = with_allowed_characters(wish.name)
  shortened = cleaned.first_bytes(max_length)
  if taken.is_free(shortened, wish) { return shortened }

  for digits in 1..max_length - 1 {
    stem = cleaned.first_bytes(max_length - 1 - digits)
    edit next = counters.get_or_insert((stem.lower_ascii(), digits), max(2, 10.pow(digits - 1)))
    while "{next}".size == digits {
      name = "{stem}_{next}"
      next += 1
      if taken.is_free(name, wish) { return name }
    }
  }

  fail OutOfNames { wish: wish.name, max_length }
}

// Replaces each character that isn't allowed with an underscore.
fn with_allowed_characters(name: Name) -> Text {
  claim result.size >= 1 and result.bytes.all(byte => is_allowed(byte))
  claim if name.bytes.all(byte => is_allowed(byte)) { result == name }

  if name.bytes.all(byte => is_allowed(byte)) { return name }

  var cleaned = ""
  for char in name.chars {
    cleaned.push(if u8.of(Int(char)) is some(byte) and is_allowed(byte) { byte } else { '_' })
  }

  cleaned
}
