// The words for how the needle gets from one clip to the next.
import ./rules/jump { Jump }
import ./rules/sewing { Join }
import ./words { length_text }

// Such as "Jump to Stem: all 2.0 mm hidden".
pub fn describe(join: Join, clip_name: Str) -> Text {
  match join {
    :travel(way) =>
      "Travel to {clip_name}: {way.size.with_noun("stitch", "stitches")}, out of sight"
    :jump(jump) => "Jump to {clip_name}: {verdict(jump)}"
    :trim(line) => "Trim before {clip_name}: {length_text(line.length())}, with no thread left"
  }
}

pub fn verdict(jump: Jump) -> Text {
  length = length_text(jump.line.length())
  if jump.is_hidden() { return "all {length} hidden" }
  "{length_text(jump.length_showing())} of {length} shows"
}
