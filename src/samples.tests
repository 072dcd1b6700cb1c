// Values that several modules' tests share.
import ./geometry { Coordinate, Line, Mm, Point }

pub fn line(x1: Coordinate, y1: Coordinate, x2: Coordinate, y2: Coordinate) -> Line {
  Line { from: Point(x1, y1), to: Point(x2, y2) }
}

pub fn rectangle(left: Mm, bottom: Mm, right: Mm, top: Mm) -> List<Line> {
  [
    line(left, bottom, right, bottom),
    line(right, bottom, right, top),
    line(right, top, left, top),
    line(left, top, left, bottom),
  ]
}

// Generated lines are on a small grid, so that they often overlap.
pub type Cell = Int where -2 <= it <= 2
pub data GridLine { x1: Cell, y1: Cell, x2: Cell, y2: Cell }

pub fn GridLine.scaled(self, unit: Mm) -> Line {
  line(unit * @x1, unit * @y1, unit * @x2, unit * @y2)
}
