// What the rounds of `assign` pass on to each other. A name is none until it's chosen.

part of names

// Each name that's been chosen fits, and is held by its own wish. No drawn name that fits has gone
// to anything else, or is free to.
spec fn are_sound(names: [Text?], wishes: [Wish], taken: Taken, max_length: Int) -> Bool {
  names.size == wishes.size
    and are_held(names, taken, max_length)
    and are_drawn_names_taken(wishes, taken, max_length)
    and every at, name in names {
      every other in wishes {
        if name is some(given)
            and other.drawn is some(drawn)
            and passes_for(given, drawn, max_length) {
          wishes[at].drawn == given
        }
      }
    }
}

spec fn are_held(names: [Text?], taken: Taken, max_length: Int) -> Bool {
  every at, name in names {
    if name is some(given) {
      fits_layout_tool(given, max_length)
        and taken.holders.get(given.lower_ascii()) is some(:given_to(holder))
        and holder == at
    }
  }
}

spec fn are_drawn_names_taken(wishes: [Wish], taken: Taken, max_length: Int) -> Bool {
  every wish in wishes {
    if wish.drawn is some(drawn) and fits_layout_tool(drawn, max_length) {
      taken.holders.has(drawn.lower_ascii())
    }
  }
}

// Only drawn names are taken so far, and each that's been given is its holder's own.
spec fn have_only_drawn_names(
  names: [Text?],
  wishes: [Wish],
  taken: Taken,
  max_length: Int,
) -> Bool {
  names.size <= wishes.size
    and (every at, name in names {
      if name is some(given) { given == wishes[at].name and wishes[at].drawn == given }
    })
    and every key, holder in taken.holders {
      is_drawn(key, wishes, max_length)
        and if holder is :given_to(at) {
          at < names.size and names[at] is some(given) and given.lower_ascii() == key
        }
    }
}

spec fn have_first_picks(names: [Text?], wishes: [Wish], max_length: Int) -> Bool {
  names.size <= wishes.size and every at, name in names {
    if has_first_pick(wishes, at, max_length) { name == wishes[at].name }
  }
}

// As `keep_whole_names` says of the names in the end.
spec fn have_whole_names(names: [Text?], wishes: [Wish], max_length: Int) -> Bool {
  names.size <= wishes.size and every at, name in names {
    if wishes[at].drawn is not none
        and with_allowed_characters(wishes[at].name) returns whole
        and whole.size <= max_length {
      name == whole
        or is_drawn(whole.lower_ascii(), wishes, max_length)
        or is_a_whole_name(whole.lower_ascii(), names[..at], wishes)
    }
  }
}

spec fn is_a_whole_name(key: Text, names: [Text?], wishes: [Wish]) -> Bool {
  any at, name in names {
    name is some(given)
      and wishes.get(at) is some(wish)
      and is_whole(given, wish)
      and given.lower_ascii() == key
  }
}

// A later round changes no name that an earlier one chose.
spec fn are_kept(before: [Text?], after: [Text?]) -> Bool {
  before.size == after.size and every at, name in before { name is none or after[at] == name }
}

spec fn as_chosen(names: [Text]) -> [Text?] { names.map(name => some(name)) }
