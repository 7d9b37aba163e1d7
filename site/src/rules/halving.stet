// Turns needle points into stitches, and halves any that would be longer than the maximum.
import ./shift { Shift }
import ./stitch { MaxLength, Point, Stitch, is_one_thread }

// Sews from each point to the next. `shift` is how far the points have been dragged, if they have.
pub fn sew_through(
  points: [Point],
  max_length: MaxLength,
  shift: Shift = Shift {},
) -> List<Stitch> {
  claim every stitch in result { stitch.fits(max_length) }
  claim is_one_thread(result)
  claim result.size >= range_list(1, points.size).count(i => points[i - 1] != points[i])

  var stitches = List<Stitch>()
  for i in 1..points.size {
    invariant is_one_thread(stitches)
      and if stitches.last() is some(last) { last.to == points[i - 1] }

    if points[i - 1] == points[i] { continue }
    stitches.append(halved(Stitch { from: points[i - 1], to: points[i] }, max_length, shift))
  }

  stitches
}

// Halves a stitch until its pieces fit. They join up, and reach from its start to its end.
fn halved(stitch: Stitch, max_length: MaxLength, shift: Shift) -> List<Stitch> {
  claim every piece in result { piece.fits(max_length) }
  claim result.size > 0
    and result[0].from == stitch.from
    and result[result.size - 1].to == stitch.to
  claim every i in 1..result.size { result[i - 1].to == result[i].from }
  claim if stitch.from != stitch.to {
    every piece in result { piece.from != piece.to }
  }

  if stitch.fits(max_length) { return [stitch] }
  Stitch { from, to } = stitch
  middle = shift.middle_of(stitch)
  halved(Stitch { from, to: middle }, max_length, shift)
    + halved(Stitch { from: middle, to }, max_length, shift)
}
