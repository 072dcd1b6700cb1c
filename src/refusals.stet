// The reasons why a job gets no quote.
import ./geometry { Bounds, Dimensions, size_text }

pub type Refusal =
  | unapproved_material(name: Text)
  | larger_than_bed(drawing: Bounds, bed: Dimensions)
  | larger_than_sheet(drawing: Bounds, sheet: Dimensions)
  | unknown_cut_setting(name: Text)
  | unknown_engrave_setting(name: Text)
  | nothing_to_do
  | too_long

pub Refusal is Shown {
  fn text(self) -> Text {
    match self {
      :unapproved_material(name) => "\"{name}\" isn't an approved material"
      :larger_than_bed(bounds, bed) => too_large(bounds, "bed", bed)
      :larger_than_sheet(bounds, sheet) => too_large(bounds, "sheet", sheet)
      :unknown_cut_setting(name) => "the material has no cut setting named \"{name}\""
      :unknown_engrave_setting(name) => "the material has no engrave setting named \"{name}\""
      :nothing_to_do => "the drawing has nothing to cut or engrave"
      :too_long => "the job would take over 30 years"
    }
  }
}

fn too_large(bounds: Bounds, name: Str, room: Dimensions) -> Text {
  drawn = size_text(bounds.width(), bounds.height())
  "the drawing is {drawn}, but the {name} is {size_text(room.width, room.height)}"
}
