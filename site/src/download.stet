// Hands the designer a file that's named for the design.
import ./studio

pub fn download(ending: Str, content_type: Str, bytes: [u8]) {
  Files.download(Files.from_bytes("{studio.design.shown_title()}{ending}", content_type, bytes))
}
