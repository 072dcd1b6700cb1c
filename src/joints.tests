import ./samples { GridLine, line, ring }

test "a way is found again by its slot" (id: u32, is_backward: Bool) {
  expect Way.in_slot(Way { id, is_backward }.slot()) == Way { id, is_backward }
}

test "each joint is mutual, and is where its two lines meet" (grid: List<GridLine>) {
  lines = grid.map(each => each.scaled(1)).filter(cut => cut.from != cut.to)
  joints = Joints(lines)
  for id in 0..lines.size {
    for way in [Way { id }, Way { id, is_backward: true }] {
      joint = joints.after(way) else continue
      expect joint.next.id != id and joint.next.line(lines).from == way.line(lines).to
      expect joints.after(joint.next.reversed()) == Joint { ..joint, next: way.reversed() }
    }
  }
}

test "where curves cross at a shared point, each carries on as itself" {
  count = each(2, 3, 20)
  lines = List.filled_by(2 * count, id => {
    rise = Mm(0.1) * (id / 2 - count / 2)
    if id % 2 == 0 { line(-1, -rise, 0, 0) } else { line(0, 0, 1, rise + 0.01) }
  })

  joints = Joints(each(lines, lines.map(cut => cut.turned())))
  for n in 0..count {
    expect joints.next_in_curve(Way { id: 2 * n }) == Way { id: 2 * n + 1 }
  }
}

test "a clear turn or a line of 10 mm makes a corner, and doubling back makes an end" {
  (next, is_corner) = each<(Line, Bool?)>(
    (line(0, 0, 1, 0.36), some(false)),
    (line(0, 0, 1, 0.4), some(true)),
    (line(0, 0, 5, 0.49), some(false)),
    (line(0, 0, 5, 0.51), some(true)),
    (line(0, 0, 9.999, 0.1), some(false)),
    (line(0, 0, 10, 0.1), some(true)),
    (line(0, 0, -5, 3), some(true)),
    (line(0, 0, -5, 0.1), none),
  )

  expect Joints([line(-5, 0, 0, 0), next]).after(Way { id: 0 })?.is_corner == is_corner
}

test "rounding puts no corner in the tightest ring" (start: u16) {
  joints = Joints(ring(0.384, 24, 2, F64(start)))
  for id in 0..24 {
    expect joints.next_in_curve(Way { id }) == Way { id: (id + 1) % 24 }
  }
}
