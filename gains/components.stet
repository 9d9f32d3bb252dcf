// Splits a graph into its strongly connected components: sets of nodes that all lead to each
// other. The package graph does that too, but claims nothing that our proofs could use.

pub type Components { leaders: List<Size>, ranks: List<Size> }

// For a graph that has no edges, however many nodes it has.
pub fn Components.empty() -> Components { Components { leaders: [], ranks: [] } }

// The node by which this one's component is known.
pub fn Components.leader(self, node: Size) -> Size { @leaders.get(node) else node }

// An edge that leaves a component goes to one of a lower rank.
pub fn Components.rank(self, node: Size) -> Size { @ranks.get(node) else 0 }

// `edges` lists each node's targets. It searches from the roots first, in order, which gives what
// lies below each of them neighboring ranks. Each component is led by its heaviest node.
pub fn Components.new(edges: [List<Size>], roots: [Size], take weights: List<Size>) -> Components {
  proved require is_graph(edges) and every root in roots { root < edges.size }
  proved require weights.size == edges.size

  claim every node in 0..edges.size { result.is_right_about(edges, node) }

  var search = Search {
    found: Components {
      leaders: List.filled(edges.size, Size(0)),
      ranks: List.filled(edges.size, Size(0)),
    },
    marks: List.filled(edges.size, Mark.unseen),
    weights,
  }

  for root in roots { search.start_from(edges, root) }

  for node in 0..edges.size {
    invariant every earlier in 0..node { search.marks[earlier] is not :unseen }

    search.start_from(edges, node)
  }

  search.found
}

// Gabow's depth-first search, with lists in place of recursion.
type Search {
  found: Components,
  marks: List<Mark>,
  weights: List<Size>,
  // The nodes whose components aren't finished. Each leads to all that come after it.
  open: List<Size> = [],
  // Where each *cluster* of those begins. Its nodes are known to be in one component, which may
  // turn out to have more.
  clusters: List<Size> = [],
  pending: List<Edge> = [],
  // The finished components' leaders, by rank.
  finished: List<Size> = [],
}

// An open node has its index in `open`.
type Mark = unseen | open(Size) | closed

// An edge that's still to be followed, from the node at index `at` of `open`.
data Edge { at: Size, to: Size }

fn Search.start_from(edit self, edges: [List<Size>], root: Size) {
  proved require is_graph(edges) and @is_valid(edges) and @open.is_empty() and root < edges.size

  claim @is_valid(edges) and @open.is_empty() and @marks[root] is not :unseen
  claim @has_seen_all(old @marks)

  if @marks[root] is :unseen { @enter(edges, root) }
  while @clusters.last() is some(first) {
    decreases (@unseen_count(), @pending.size + @clusters.size)

    // Each of the three moves keeps the search valid, and forgets no node.
    invariant @is_valid(edges) and @marks[root] is not :unseen and @has_seen_all(old @marks)

    if @pending.last() is some(edge) and edge.at >= first {
      if @marks[edge.to] is :unseen { @enter(edges, edge.to) } else { @settle_edge(edges) }
    } else {
      @close_cluster(edges)
    }
  }
}

fn Search.enter(edit self, edges: [List<Size>], node: Size) {
  proved require is_graph(edges) and @is_valid(edges) and node < edges.size
  proved require @marks[node] is :unseen and every from in @open { leads_to(edges, from, node) }

  claim @is_valid(edges) and @marks[node] is not :unseen and @has_seen_all(old @marks)
  claim @unseen_count() < (old self).unseen_count()

  proof edges_are_paths(edges, node)
  at = @open.size
  @marks[node] = :open(at)
  @open.push(node)
  @clusters.push(at)
  for i, to in edges[node] {
    invariant @pending == old @pending + edges[node][..i].map(target => Edge { at, to: target })

    @pending.push(Edge { at, to })
  }
}

// The last edge goes to a node that's been seen. If that's open, the clusters from there on are
// one.
fn Search.settle_edge(edit self, edges: [List<Size>]) {
  proved require is_graph(edges) and @is_valid(edges)
  proved require @pending.last() is some(last)
    and @marks[last.to] is not :unseen
    and every first in @clusters { first <= last.at }

  claim @is_valid(edges) and @marks == old @marks
  claim @pending.size < old @pending.size and @clusters.size <= old @clusters.size

  edge = @pending.pop() else panic("an edge is pending")
  :open(at) = @marks[edge.to] else return
  while @clusters.last() is some(first) and first > at {
    invariant @clusters.size > 0 and @clusters.is_prefix_of(old @clusters)
    invariant every dropped in (old @clusters)[@clusters.size..] { dropped > at }

    _ = @clusters.pop()
  }
}

// The last cluster has no edge left to follow, so it's a whole component.
fn Search.close_cluster(edit self, edges: [List<Size>]) {
  proved require is_graph(edges) and @is_valid(edges)
  proved require @clusters.last() is some(last) and every edge in @pending { edge.at < last }

  claim @is_valid(edges) and @has_seen_all(old @marks)
  claim @unseen_count() == (old self).unseen_count()
  claim @pending.size == old @pending.size and @clusters.size < old @clusters.size

  first = @clusters.pop() else panic("a cluster is open")
  leader = @open[first..].max_by(node => @weights[node]) else panic("a cluster has a node")
  for at in first..@open.size {
    invariant every node, mark in old @marks {
      if mark is :open(i) and first <= i < at {
        @marks[node] is :closed
          and @found.leaders[node] == leader
          and @found.ranks[node] == @finished.size
      } else {
        @marks[node] == mark
          and @found.leaders[node] == (old @found.leaders)[node]
          and @found.ranks[node] == (old @found.ranks)[node]
      }
    }

    member = @open[at]
    @marks[member] = :closed
    @found.leaders[member] = leader
    @found.ranks[member] = @finished.size
  }

  @finished.push(leader)
  @open.truncate(first)
}

pub spec fn is_graph(edges: [List<Size>]) -> Bool {
  every targets in edges {
    every to in targets { to < edges.size }
  }
}

// The node and its leader lead to each other, and its edges stay in the component or go down.
pub spec fn Components.is_right_about(self, edges: [List<Size>], node: Size) -> Bool {
  leader = @leader(node)
  node < edges.size
    and leader < edges.size
    and @leader(leader) == leader
    and @rank(leader) == @rank(node)
    and leads_to(edges, node, leader)
    and leads_to(edges, leader, node)
    and every to in edges[node] { @leader(to) == leader or @rank(to) < @rank(node) }
}

// An `any` over a plain Int would only cover 64 bits, and joining paths adds their lengths. An Int
// in a spec type has no limit.
pub spec data PathLength { count: Int }

pub spec fn leads_to(edges: [List<Size>], from: Size, to: Size) -> Bool {
  opaque

  any length: PathLength { leads_within(edges, from, to, length.count) }
}

pub spec fn leads_within(edges: [List<Size>], from: Size, to: Size, count: Int) -> Bool {
  decreases max(count, 0)

  if count <= 0 { return count == 0 and from == to }
  from < edges.size and any next in edges[from] { leads_within(edges, next, to, count - 1) }
}

spec fn Search.unseen_count(self) -> Int { @marks.count(mark => mark is :unseen) }

spec fn Search.has_seen_all(self, earlier: [Mark]) -> Bool {
  earlier.size == @marks.size
    and every node, mark in earlier { mark is :unseen or @marks[node] is not :unseen }
}

spec fn Search.is_valid(self, edges: [List<Size>]) -> Bool {
  @is_in_shape(edges)
    and @has_paths(edges)
    and @misses_no_edge(edges)
    and @has_closed_rightly(edges)
}

spec fn Search.is_in_shape(self, edges: [List<Size>]) -> Bool {
  edges.size == @marks.size == @weights.size == @found.leaders.size == @found.ranks.size
    and (every at, node in @open { node < edges.size and @marks[node] == :open(at) })
    and (every node, mark in @marks {
      if mark is :open(at) { at < @open.size and @open[at] == node }
    })
    and (@open.is_empty() or @clusters.first() == 0)
    and (every j, first in @clusters {
      first < @open.size and every i in 0..j { @clusters[i] < first }
    })
    and every j, edge in @pending {
      edge.at < @open.size
        and edge.to < edges.size
        and every i in 0..j { @pending[i].at <= edge.at }
    }
}

// One open node leads to another, unless that's in an earlier cluster.
spec fn Search.has_paths(self, edges: [List<Size>]) -> Bool {
  require @is_in_shape(edges)

  (every edge in @pending { leads_to(edges, @open[edge.at], edge.to) }) and every i, from in @open {
    every j, to in @open {
      leads_to(edges, from, to) or any first in @clusters { j < first <= i }
    }
  }
}

// An open node's edge is pending if it goes to an earlier cluster, or to a node that's not been
// seen.
spec fn Search.misses_no_edge(self, edges: [List<Size>]) -> Bool {
  require @is_in_shape(edges)

  every at, from in @open {
    every to in edges[from] {
      to < edges.size
        and (@pending.has(Edge { at, to })
          or @marks[to] is :closed
          or (@marks[to] is :open(j) and every first in @clusters { not j < first <= at }))
    }
  }
}

spec fn Search.has_closed_rightly(self, edges: [List<Size>]) -> Bool {
  require @is_in_shape(edges)

  every node, mark in @marks {
    if mark is :closed {
      @found.is_right_about(edges, node)
        and @found.ranks[node] < @finished.size
        and @marks[@found.leaders[node]] is :closed
        and every to in edges[node] { to < edges.size and @marks[to] is :closed }
    }
  }
}

proof fn paths_join(edges: [List<Size>], a: Size, b: Size, c: Size) {
  about leads_to(edges, a, b), leads_to(edges, b, c)
  claim if leads_to(edges, a, b) and leads_to(edges, b, c) { leads_to(edges, a, c) }

  prove every first: PathLength, second: PathLength {
    if leads_within(edges, a, b, first.count) and leads_within(edges, b, c, second.count) {
      leads_to(edges, a, c)
    }
  } by {
    lengths_add_up(edges, a, b, c, first.count, second.count)
  }
}

proof fn lengths_add_up(edges: [List<Size>], a: Size, b: Size, c: Size, first: Int, second: Int) {
  require leads_within(edges, a, b, first), leads_within(edges, b, c, second)
  decreases max(first, 0)

  claim leads_within(edges, a, c, first + second)

  if first > 0 and edges[a].first_where(to => leads_within(edges, to, b, first - 1)) is some(next) {
    lengths_add_up(edges, next, b, c, first - 1, second)
  }
}

// The prover only tries the lengths that a proof mentions, so this is how a proof gives it one.
proof fn one_path_is_enough(edges: [List<Size>], from: Size, to: Size, length: PathLength) {
  require leads_within(edges, from, to, length.count)

  claim leads_to(edges, from, to)
}

proof fn edges_are_paths(edges: [List<Size>], node: Size) {
  require node < edges.size

  claim leads_to(edges, node, node)

  claim every to in edges[node] { leads_to(edges, node, to) } by {
    one_path_is_enough(edges, node, to, PathLength { count: 1 })
  }
}
