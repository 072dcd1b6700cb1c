// Gathers a drawing's areas into patches, each of which the head sweeps as one.
import ./drawings { Area }
import ./geometry { Bounds, Mm, Shape, bounds_around, outline_bounds }
import ./makerspace { Acceleration, EngraveSettings, Material, Speed }
import ./neighbors

// No two coordinates are further apart than this.
const page_width: Mm = 2_000_000

// `bounds` is the rectangle around the shapes' outlines.
pub data Patch { settings: EngraveSettings, bounds: Bounds, shapes: List<Shape> }

// Patches are engraved from the bottom up, whatever order their areas were drawn in.
pub fn of(areas: [Area], material: Material, acceleration: Acceleration) -> List<Patch> {
  var patches = List<Patch>()
  for settings, alike in areas.group_by(area => material.engrave[area.setting]) {
    patches.append(linked(alike.map(area => area.shape()), settings, acceleration))
  }

  patches.sort_by(patch => {
    Bounds { left, bottom, right, top } = patch.bounds
    (bottom, left, top, right, patch.settings)
  })

  patches
}

pub fn Patch.new(settings: EngraveSettings, take shapes: List<Shape>) -> Patch {
  bounds = bounds_around(shapes.map(shape => outline_bounds(shape.outline)))
    else panic("a patch has a shape")
  Patch { settings, bounds, shapes }
}

fn linked(
  take shapes: List<Shape>,
  settings: EngraveSettings,
  acceleration: Acceleration,
) -> List<Patch> {
  shapes.sort_by(shape => outline_bounds(shape.outline).left)
  rectangles = shapes.map(shape => outline_bounds(shape.outline))
  numbers = neighbors.group_numbers(rectangles, widest_gap(settings.speed, acceleration))
  var groups = Map<Size, List<Shape>>()
  for at, shape in take shapes { groups.get_or_insert(numbers[at], []).push(shape) }
  groups.map((_, group) => Patch(settings, group))
}

// Crossing this gap is no slower than turning round. Gaps are whole microns, so rounding it down
// changes no comparison.
fn widest_gap(speed: Speed, acceleration: Acceleration) -> Mm {
  claim every gap in 0..=page_width.units {
    (gap <= result.units) == (gap * acceleration.units <= 2 * speed.units * speed.units)
  }

  microns = 2 * i128(speed.units) * speed.units / acceleration.units
  Mm.units(Int(min(microns, page_width.units)))
}
