// Expands reused subsheets into separate copies.

part proofs/hierarchy

import graph
import ./drawing { Drawing }
import ./findings { Problem }
import ./links

// One copy of a sheet. `sheet` is a position among the drawing's sheets.
pub data Instance {
  sheet: Size,
  path: Text,   // such as /left/filter, or / for the top sheet
  depth: Size,  // the number of steps from the top sheet
  parent: Parent?,
  first_node: Size,  // The copy's nodes are numbered from here, and are its own.
}

// The copy that another is placed on, and which of that sheet's subsheets it is.
pub data Parent { instance: Size, subsheet: Size }

pub data Hierarchy { instances: List<Instance>, node_count: Size }

// Each copy has its own range of the board's nodes.
pub spec fn have_own_nodes(instances: [Instance], node_counts: [Size], total: Int) -> Bool {
  (every each in instances {
    each.sheet < node_counts.size and each.first_node + node_counts[each.sheet] <= total
  })
    and every j, later in instances {
      every earlier in instances[..j] {
        earlier.first_node + node_counts[earlier.sheet] <= later.first_node
      }
    }
}

pub spec fn have_own_paths(instances: [Instance]) -> Bool {
  every j, later in instances {
    every i in 0..j { instances[i].path != later.path }
  }
}

// There's a copy of the top sheet, and one for each subsheet of each copy, and no more.
pub spec fn are_the_copies(instances: [Instance], source: Drawing) -> Bool {
  are_placed_as_drawn(instances, source)
    and have_own_places(instances)
    and every at, each in instances {
      every subsheet in 0..source.sheets.value_at(each.sheet).subsheets.size {
        any inner in instances {
          inner.parent is some(parent) and parent.instance == at and parent.subsheet == subsheet
        }
      }
    }
}

spec fn have_own_places(instances: [Instance]) -> Bool {
  every j, later in instances {
    every i in 0..j { instances[i].parent != later.parent }
  }
}

// The first copy is the top sheet, and each of the others shows a subsheet of an earlier one.
spec fn are_placed_as_drawn(instances: [Instance], source: Drawing) -> Bool {
  instances.size > 0
    and (every each in instances { each.sheet < source.sheets.size })
    and every at, each in instances {
      if each.parent is some(parent) {
        parent.instance < at
          and is_inside(each, instances[parent.instance], parent.subsheet, source)
      } else {
        at == 0
          and source.sheets.key_at(each.sheet) == source.top
          and each.path == "/"
          and each.depth == 0
      }
    }
}

spec fn is_inside(inner: Instance, outer: Instance, subsheet: Size, source: Drawing) -> Bool {
  if inner.sheet >= source.sheets.size or outer.sheet >= source.sheets.size { return false }

  subsheets = source.sheets.value_at(outer.sheet).subsheets
  subsheet < subsheets.size
    and source.sheets.key_at(inner.sheet) == subsheets.value_at(subsheet).sheet
    and inner.depth == outer.depth + 1
    and inner.path.bytes == folder_of(outer) + subsheets.key_at(subsheet).bytes
}

spec fn folder_of(instance: Instance) -> [u8] {
  if instance.parent is none { ['/'] } else { instance.path.bytes + ['/'] }
}

// Lists every copy, level by level from the top. `node_counts` says how many nodes each sheet has.
pub fn expand(source: Drawing, node_counts: [Size]) -> Hierarchy {
  claim if succeeds {
    have_own_nodes(result.instances, node_counts, result.node_count)
  }

  claim if succeeds { are_the_copies(result.instances, source) }
  claim if succeeds { have_own_paths(result.instances) }

  top = source.sheets.position(source.top) else fail Problem.unknown_top(source.top)
  children = child_sheets(source)
  check_finite(source, children, node_counts, top)

  var instances: List<Instance> = [
    Instance { sheet: top, path: "/", depth: 0, parent: none, first_node: 0 },
  ]
  var node_count = node_counts[top], next = 0
  while next < instances.size {
    above = instances[next]
    for position, sheet in children[above.sheet] {
      invariant next < instances.size and instances[next] == above
      invariant have_own_nodes(instances, node_counts, node_count)
        and are_placed_as_drawn(instances, source)
      invariant are_expanded_before(instances, source, next, position)

      name = source.sheets.value_at(above.sheet).subsheets.key_at(position)
      path = if above.parent is none { "/{name}" } else { "{above.path}/{name}" }
      parent = Parent { instance: next, subsheet: position }
      instances.push(Instance {
        sheet,
        path,
        depth: above.depth + 1,
        parent,
        first_node: node_count,
      })

      node_count += node_counts[sheet]
    }

    next += 1
  }

  prove every j in 0..instances.size {
    every i in 0..j { instances[i].path != instances[j].path }
  } by {
    paths_differ(instances, source, i, j)
  }

  Hierarchy { instances, node_count }
}

// For each sheet, the sheet that each of its subsheets shows.
fn child_sheets(source: Drawing) -> List<List<Int>> {
  claim if succeeds {
    result.size == source.sheets.size and every at, inside in result {
      subsheets = source.sheets.value_at(at).subsheets
      inside.size == subsheets.size and every position, sheet in inside {
        0 <= sheet < source.sheets.size
          and source.sheets.key_at(sheet) == subsheets.value_at(position).sheet
      }
    }
  }

  source.sheets.map((name, sheet) => {
    sheet.subsheets.map((subsheet_name, subsheet) => {
      source.sheets.position(subsheet.sheet)
        else fail Problem.unknown_sheet(name, subsheet_name, subsheet.sheet)
    })
  })
}

// A few dozen sheets that each use the next twice make billions of copies, so count before making
// any.
fn check_finite(source: Drawing, children: [List<Int>], node_counts: [Size], top: Size) {
  innermost_first = graph.Graph.of_lists(children).reverse_toposort() catch cycle {
    fail Problem.contains_itself(source.sheets.key_at(cycle.nodes[0]))
  }

  // Each sheet's copies and nodes, with all those inside it, or none if there are too many.
  var sizes: List<Int?> = List.filled(children.size, none)
  for sheet in innermost_first {
    sizes[sheet] = expanded_size(node_counts[sheet], children[sheet].map(child => sizes[child]))
  }

  if sizes[top] is none { fail Problem.too_large }
}

fn expanded_size(node_count: Size, child_sizes: [Int?]) -> Int? {
  var size = 1 + node_count
  for child_size in child_sizes { size = try size.checked_add(try child_size) }

  if size <= links.max_nodes { size } else { none }
}
