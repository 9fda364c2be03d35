// Expands reused subsheets into separate copies.

import graph
import ./drawing { Drawing }
import ./findings { Problem }
import ./links

// One copy of a sheet. `sheet` is a position among the drawing's sheets.
pub data Instance {
  sheet: Size,
  path: Text,   // such as /left/filter, or / for the top sheet
  depth: Size,  // the number of steps from the top sheet
  parent: Parent?,
  first_node: Size,  // The copy's nodes are numbered from here, and are its own.
}

// The copy that another is placed on, and which of that sheet's subsheets it is.
pub data Parent { instance: Size, subsheet: Size }

pub data Hierarchy { instances: List<Instance>, node_count: Size }

// Lists every copy, level by level from the top. `node_counts` says how many nodes each sheet has.
pub fn expand(source: Drawing, node_counts: [Size]) -> Hierarchy {
  top = source.sheets.position(source.top) else fail Problem.unknown_top(source.top)
  children = child_sheets(source)
  check_finite(source, children, node_counts, top)

  var instances: List<Instance> = [
    Instance { sheet: top, path: "/", depth: 0, parent: none, first_node: 0 },
  ]
  var node_count = node_counts[top], next = 0
  while next < instances.size {
    above = instances[next]
    for position, sheet in children[above.sheet] {
      name = source.sheets.value_at(above.sheet).subsheets.key_at(position)
      path = "{above.path.trim_suffix("/")}/{name}"
      parent = Parent { instance: next, subsheet: position }
      instances.push(Instance {
        sheet,
        path,
        depth: above.depth + 1,
        parent,
        first_node: node_count,
      })

      node_count += node_counts[sheet]
    }

    next += 1
  }

  Hierarchy { instances, node_count }
}

// For each sheet, the sheet that each of its subsheets shows.
fn child_sheets(source: Drawing) -> List<List<Int>> {
  source.sheets.map((name, sheet) => {
    sheet.subsheets.map((subsheet_name, subsheet) => {
      source.sheets.position(subsheet.sheet)
        else fail Problem.unknown_sheet(name, subsheet_name, subsheet.sheet)
    })
  })
}

// A few dozen sheets that each use the next twice make billions of copies, so count before making
// any.
fn check_finite(source: Drawing, children: [List<Int>], node_counts: [Size], top: Size) {
  innermost_first = graph.Graph.of_lists(children).reverse_toposort() catch cycle {
    fail Problem.contains_itself(source.sheets.key_at(cycle.nodes[0]))
  }

  // Each sheet's copies and nodes, with all those inside it, or none if there are too many.
  var sizes: List<Int?> = List.filled(children.size, none)
  for sheet in innermost_first {
    sizes[sheet] = expanded_size(node_counts[sheet], children[sheet].map(child => sizes[child]))
  }

  if sizes[top] is none { fail Problem.too_large }
}

fn expanded_size(node_count: Size, child_sizes: [Int?]) -> Int? {
  var size = 1 + node_count
  for child_size in child_sizes { size = try size.checked_add(try child_size) }

  if size <= links.max_nodes { size } else { none }
}
