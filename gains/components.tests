type Node = Int where 0 <= it <= 7

test "a component has just the nodes that lead to each other, and outranks what it leads to" (
  arrows: [(Node, Node); 12],
  roots: List<Node>,
  weights: [Size; 8],
) {
  var edges = List.filled(8, List<Size>())
  for (from, to) in arrows { edges[from].push(to) }

  var reached = List.filled_by(8, node => Set.of([Size(node)]))
  for edit nodes in reached {
    for _ in 0..8 {
      for (from, to) in arrows {
        if nodes.has(from) { nodes.add(to) }
      }
    }
  }

  components = Components(edges, roots.map(root => Size(root)), copy weights[..])
  for a in 0..8 {
    for b in 0..8 {
      are_together = reached[a].has(b) and reached[b].has(a)
      expect (components.leader(a) == components.leader(b)) == are_together
      if are_together { expect weights[components.leader(a)] >= weights[b] }
      if reached[a].has(b) and not are_together { expect components.rank(a) > components.rank(b) }
    }
  }
}
