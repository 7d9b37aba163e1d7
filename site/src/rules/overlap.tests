import ./fixtures { line, point }
import ./halving { sew_through }

test touch {
  line(0, 0, 40, 40), line(0, 40, 40, 0)  => true
  line(0, 0, 40, 0), line(0, 4, 40, 4)    => true
  line(0, 0, 40, 0), line(0, 5, 40, 5)    => false
  line(0, 0, 40, 0), line(44, 0, 90, 0)   => true
  line(0, 0, 40, 0), line(45, 0, 90, 0)   => false
  line(0, 0, 90, 90), line(20, 0, 99, 79) => false
}

fn square(radius: Int) -> List<Stitch> {
  corners = [(-1, -1), (1, -1), (1, 1), (-1, 1), (-1, -1)]
  sew_through(corners.map(((x, y)) => point(x * radius, y * radius)), 20)
}

test "an outline inside another doesn't overlap it until their threads meet" {
  expect not overlap(square(300), square(295))
  expect overlap(square(300), square(296))
  expect not overlap(square(300), [])
}
