// Finds which rectangles are linked by a chain of neighbors, in n log n time however they lie.
//
// They're visited from left to right, and each is filed by its heights in two binary trees. A leaf
// stands for one of the heights at which a rectangle starts, and node n for all the heights of
// nodes 2n and 2n + 1. Two rectangles share a height just when one of them spans the other's start.
import graph { UnionFind }
import ./geometry { Bounds, Mm }

// For each node, the rectangles that are filed there, by their places in the list.
type Tree = List<List<Size>>

type Groups { rectangles: [Bounds], widest_gap: Mm, sets: UnionFind }

// Two rectangles are neighbors if they overlap or touch in y, and are at most `widest_gap` apart in
// x. For each one, this returns the place of the first that it's linked to, which may be its own.
pub fn group_numbers(rectangles: [Bounds], widest_gap: Mm) -> List<Size> {
  require every at in 1..rectangles.size { rectangles[at - 1].left <= rectangles[at].left }

  var heights = rectangles.map(each => each.bottom).sorted()
  heights.dedup()
  leaves = heights.size
  var starting: Tree = List.filled(2 * leaves, []), spanning: Tree = List.filled(2 * leaves, [])
  var groups = Groups { rectangles, widest_gap, sets: UnionFind() }
  for at, rectangle in rectangles {
    first = leaves + heights.partition_point(y => y < rectangle.bottom)
    end = leaves + heights.partition_point(y => y <= rectangle.top)
    for node in nodes_above(first) {
      groups.join(at, edit spanning[node])
      starting[node].push(at)
    }

    for node in nodes_between(first, end) {
      groups.join(at, edit starting[node])
      spanning[node].push(at)
    }
  }

  groups.sets.labels(rectangles.size)
}

// Joins a rectangle to those of `others` that are near enough, and forgets all but the one that
// reaches furthest. Any later rectangle that's near one of the rest is linked to it by that one.
fn Groups.join(edit self, at: Size, edit others: List<Size>) {
  furthest = others.max_by(other => @rectangles[other].right) else return
  for other in others {
    if @rectangles[at].left - @rectangles[other].right <= @widest_gap { _ = @sets.union(at, other) }
  }

  others.clear()
  others.push(furthest)
}

// Returns a leaf and all its ancestors.
fn nodes_above(leaf: Int) -> List<Int> {
  var nodes = List<Int>(), node = leaf
  while node > 0 {
    nodes.push(node)
    node /= 2
  }

  nodes
}

// Returns a few nodes that together stand for just the leaves `first..end`.
fn nodes_between(first: Int, end: Int) -> List<Int> {
  var nodes = List<Int>(), low = first, high = end
  while low < high {
    if low % 2 == 1 { nodes.push(low) }
    if high % 2 == 1 { nodes.push(high - 1) }
    low = (low + 1) / 2
    high /= 2
  }

  nodes
}
