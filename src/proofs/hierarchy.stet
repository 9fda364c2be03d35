// The invariant and the lemmas for the claims of `expand`.

part of hierarchy

// Just the subsheets ahead of this one have their copies, and they have one each.
spec fn are_expanded_before(
  instances: [Instance],
  source: Drawing,
  next: Int,
  position: Int,
) -> Bool {
  (every each in instances {
    each.sheet < source.sheets.size
      and if each.parent is some(parent) {
        parent.instance < next or (parent.instance == next and parent.subsheet < position)
      }
  })
    and have_own_places(instances)
    and every at, each in instances {
      every subsheet in 0..source.sheets.value_at(each.sheet).subsheets.size {
        if at < next or (at == next and subsheet < position) {
          any inner in instances {
            inner.parent is some(parent) and parent.instance == at and parent.subsheet == subsheet
          }
        }
      }
    }
}

// A name has no slash, so equal paths would need equal names in copies that have equal paths.
proof fn paths_differ(instances: [Instance], source: Drawing, i: Int, j: Int) {
  require are_placed_as_drawn(instances, source),
    have_own_places(instances),
    0 <= i < j < instances.size
  claim instances[i].path != instances[j].path
  decreases j

  if instances[j].parent is some(b) {
    b_name = source.sheets.value_at(instances[b.instance].sheet).subsheets.key_at(b.subsheet)
    prove instances[j].path.size >= 2
    if instances[i].parent is some(a) and instances[i].path == instances[j].path {
      a_name = source.sheets.value_at(instances[a.instance].sheet).subsheets.key_at(a.subsheet)
      split_at_last_slash(
        folder_of(instances[a.instance]),
        a_name.bytes,
        folder_of(instances[b.instance]),
        b_name.bytes,
      )
      if a.instance != b.instance {
        paths_differ(instances, source, min(a.instance, b.instance), max(a.instance, b.instance))
        prove instances[a.instance].path.size >= 1 and instances[b.instance].path.size >= 1
      }
    }
  }
}

proof fn split_at_last_slash(folder: [u8], name: [u8], other_folder: [u8], other_name: [u8]) {
  require folder.last() == '/',
    other_folder.last() == '/',
    not name.has('/'),
    not other_name.has('/')
  require folder + name == other_folder + other_name
  claim folder == other_folder and name == other_name
}
