// Phrases that several parts of the page use.
import ./rules/clip { Clip }

// Writes a length in tenths of a millimeter, such as "12.5 mm".
pub fn length_text(tenths: F64) -> Text { "{(tenths / 10.0).to_fixed(1)} mm" }

pub fn names_of(clips: [Clip]) -> Text {
  match clips {
    [] => "nothing"
    [only] => only.name
    [first, second] => "{first.name} and {second.name}"
    [first, second, ..] => "{first.name}, {second.name} and {clips.size - 2} more"
  }
}

pub fn edge_warning(names: Str, count: Int) -> Text {
  (passes, is_verb) = if count == 1 { ("passes", "is") } else { ("pass", "are") }
  "{names} {passes} the hoop's edge, and {is_verb} flattened there."
}
