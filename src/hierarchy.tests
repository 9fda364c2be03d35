import ./drawing { Sheet, Subsheet }

// Makes a drawing from (sheet, subsheet's name, sheet that it shows). The top sheet is "top".
fn nested(placements: [(Text, Text, Text)]) -> Drawing {
  var source = Drawing { top: "top", sheets: Map.of_pairs([("top", Sheet {})]) }
  for (parent, name, child) in placements {
    source.sheets.get_or_insert(parent, Sheet {}).subsheets[name] = Subsheet { sheet: child }
    _ = source.sheets.get_or_insert(child, Sheet {})
  }

  source
}

fn expand_with_ten_nodes_each(source: Drawing) -> Hierarchy {
  expand(source, List.filled(source.sheets.size, 10))
}

test "each use of a sheet is a copy with its own path and nodes" {
  source = nested([("top", "left", "amp"), ("top", "right", "amp"), ("amp", "rc", "filter")])
  result = expand_with_ten_nodes_each(source)
  expect result.instances.map(copy_of => (copy_of.path, copy_of.first_node))
    == [("/", 0), ("/left", 10), ("/right", 20), ("/left/rc", 30), ("/right/rc", 40)]
  expect result.node_count == 50
}

test "a sheet that contains itself is refused" {
  expect expand_with_ten_nodes_each(nested([
    ("top", "again", "top"),
  ])) fails Problem.contains_itself("top")
  expect expand_with_ten_nodes_each(nested([
    ("top", "a", "a"),
    ("a", "b", "b"),
    ("b", "a", "a"),
  ])) fails Problem.contains_itself("a")
}

test "a sheet that isn't defined is refused" {
  var source = nested([("top", "left", "amp")])
  source.sheets.swap_remove("amp")
  expect expand_with_ten_nodes_each(source) fails Problem.unknown_sheet("top", "left", "amp")
}

test "a board that doubles 100 times is refused without being expanded" {
  var placements: List<(Text, Text, Text)> = [("top", "a", "s0")]
  for level in 0..100 {
    for name in ["a", "b"] { placements.push(("s{level}", name, "s{level + 1}")) }
  }

  expect expand_with_ten_nodes_each(nested(placements)) fails Problem.too_large
}

test "a board may have 2^32 copies and nodes in all, and no more" {
  source = nested([("top", "left", "amp"), ("top", "right", "amp")])
  expect expand(source, [1, (1 << 31) - 2]).node_count == (1 << 32) - 3
  expect expand(source, [2, (1 << 31) - 2]) fails Problem.too_large
}
