// Finds points by where they are, so that a large drawing doesn't compare every pair of cuts.
import sorted
import vectors { vec2 }
import ./geometry { Vector }

// A k-d tree. Each subtree is a range of the list, with its root in the middle. A point's id is its
// position in the list that the index was made from, and `slots` says where its node is.
pub type PointIndex { nodes: List<Node>, slots: List<Int> }

// `box` and `remaining` describe the node's whole subtree.
type Node { id: Int, point: Vector, box: Region, remaining: Int = 1, is_removed: Bool = false }
type Region { low: Vector, high: Vector }
type Nearest { id: Int? = none, squared_distance: F64 = F64.infinity() }

pub fn PointIndex.new(points: [Vector]) -> PointIndex {
  var nodes = List<Node>(), slots = List.filled(points.size, 0)
  for id, point in points { nodes.push(Node { id, point, box: Region(point) }) }
  arrange(edit nodes)
  for slot, node in nodes { slots[node.id] = slot }
  PointIndex { nodes, slots }
}

fn arrange(edit tree: [Node]) {
  if tree.is_empty() { return }
  var box = tree[0].box
  for node in tree { box = box.including(node.point) }

  root = tree.size / 2
  size = box.high - box.low
  sorted.select_nth(edit tree, root, (a, b) => {
    if size.x >= size.y { a.point.x < b.point.x } else { a.point.y < b.point.y }
  })

  tree[root].box = box
  tree[root].remaining = tree.size
  arrange(edit tree[..root])
  arrange(edit tree[root + 1..])
}

// Leaves a point out of later searches.
pub fn PointIndex.remove(edit self, id: Int) {
  slot = @slots[id]
  if @nodes[slot].is_removed { return }
  @nodes[slot].is_removed = true

  var start = 0, end: Int = @nodes.size
  loop {
    root = start + (end - start) / 2
    @nodes[root].remaining -= 1
    if slot == root { return }
    if slot < root { end = root } else { start = root + 1 }
  }
}

// Returns the id of the closest point, or none if they've all been removed.
pub fn PointIndex.nearest(self, to: Vector) -> Int? {
  var best = Nearest {}
  find_nearest(@nodes, to, edit best)
  best.id
}

fn find_nearest(tree: [Node], to: Vector, edit best: Nearest) {
  if least_squared_distance(tree, to) >= best.squared_distance { return }
  root = tree.size / 2
  squared_distance = (tree[root].point - to).length_squared()
  if not tree[root].is_removed and squared_distance < best.squared_distance {
    best = Nearest { id: tree[root].id, squared_distance }
  }

  (before, after) = (tree[..root], tree[root + 1..])
  is_before_closer = least_squared_distance(before, to) <= least_squared_distance(after, to)
  (closer, further) = if is_before_closer { (before, after) } else { (after, before) }
  find_nearest(closer, to, edit best)
  find_nearest(further, to, edit best)
}

fn least_squared_distance(tree: [Node], to: Vector) -> F64 {
  if is_exhausted(tree) { return F64.infinity() }
  box = tree[tree.size / 2].box
  closest = vec2(to.x.clamp(box.low.x, box.high.x), to.y.clamp(box.low.y, box.high.y))
  (closest - to).length_squared()
}

// Returns the ids of all the points within `reach` of a line, and maybe some just past its ends.
pub fn PointIndex.along(self, from: Vector, to: Vector, reach: F64) -> List<Int> {
  margin = vec2(reach, reach)
  ends = Region(from).including(to)
  heading = (to - from).normalize_or_zero()
  strip = Strip {
    box: Region { low: ends.low - margin, high: ends.high + margin },
    origin: from,
    normal: vec2(-heading.y, heading.x),
    reach,
  }

  var found = List<Int>()
  find_in_strip(@nodes, strip, edit found)
  found
}

type Strip { box: Region, origin: Vector, normal: Vector, reach: F64 }

fn find_in_strip(tree: [Node], strip: Strip, edit found: List<Int>) {
  root = tree.size / 2
  if is_exhausted(tree) or not strip.meets(tree[root].box) { return }
  if not tree[root].is_removed and strip.meets(Region(tree[root].point)) {
    found.push(tree[root].id)
  }

  find_in_strip(tree[..root], strip, edit found)
  find_in_strip(tree[root + 1..], strip, edit found)
}

fn Strip.meets(self, box: Region) -> Bool {
  if box.low.x > @box.high.x or box.high.x < @box.low.x { return false }
  if box.low.y > @box.high.y or box.high.y < @box.low.y { return false }
  half = (box.high - box.low).scale(0.5)
  distance = (box.low + half - @origin).dot(@normal).abs()
  distance <= @reach + half.dot(@normal.map(part => part.abs()))
}

fn is_exhausted(tree: [Node]) -> Bool { tree.is_empty() or tree[tree.size / 2].remaining == 0 }

fn Region.new(point: Vector) -> Region { Region { low: point, high: point } }

fn Region.including(self, point: Vector) -> Region {
  Region {
    low: vec2(min(@low.x, point.x), min(@low.y, point.y)),
    high: vec2(max(@high.x, point.x), max(@high.y, point.y)),
  }
}
