// Paints stitches on a canvas, in the order that they're sewn, so later ones really do hide jumps.
import browser
import ./rules/sewing { Sewing }
import ./rules/stitch { Stitch, half_height, half_width }
import ./rules/vector { Vector }

// The picture shows this much of the hoop round the area that can be sewn.
const margin = 60
pub const picture_width = 2 * (half_width + margin)
pub const picture_height = 2 * (half_height + margin)

// Thread shines most where it lies across the light, which comes from the top left.
const light = Vector { x: 0.6, y: 0.8 }

pub view Cloth(sewing: Sewing, sewn: Int, shows_jumps: Bool, zoom: F64 = 1.0, ...canvas) {
  var pen: CanvasRenderingContext2D? = none
  var pixel_ratio = window.device_pixel_ratio

  // Pixels for each tenth of a millimeter. Too many make the threads shimmer when they're shrunk.
  live resolution = (zoom * @pixel_ratio * 0.6).ceil().to_int_clamped(1, 3)

  // While it plays, only the new stitches are painted.
  task keep_painted {
    restart on @pen, @resolution, sewing, shows_jumps

    context = @pen else return
    await next_draw()
    wipe(context, @resolution)
    var painted = 0
    loop {
      if sewn < painted {
        wipe(context, @resolution)
        painted = 0
      }

      paint(context, sewing, painted, sewn, shows_jumps)
      painted = sewn
      await until sewn != painted
    }
  }

  <canvas
    width={picture_width * @resolution}
    height={picture_height * @resolution}
    on.mount={@pen = element.get_context("2d")}
    ...
  ></canvas>
}

fn wipe(pen: CanvasRenderingContext2D, resolution: Int) {
  pen.reset()
  pen.scale(resolution, resolution)
  pen.translate(picture_width / 2, picture_height / 2)
  pen.line_cap = :round
}

fn paint(pen: CanvasRenderingContext2D, sewing: Sewing, from: Int, to: Int, shows_jumps: Bool) {
  for slot in sewing.slots {
    color = slot.clip.thread.color
    if shows_jumps and from <= slot.start < to and slot.join is some(:jump(jump)) {
      paint_line(pen, Vector.of(jump.line.from), Vector.of(jump.line.to), color, 1.8)
    }

    for at in max(from, slot.travel_start())..min(to, slot.end) {
      paint_stitch(pen, sewing.stitches[at], color)
    }
  }
}

fn paint_stitch(pen: CanvasRenderingContext2D, stitch: Stitch, color: Str) {
  (from, to) = (Vector.of(stitch.from), Vector.of(stitch.to))
  paint_line(pen, from + light * 0.6, to + light * 0.6, "rgb(40 20 10 / 0.3)", 5.4)
  paint_line(pen, from, to, color, 4.2)

  heading = (to - from).unit()
  shine = 0.12 + 0.26 * (heading.x * light.y - heading.y * light.x).abs()
  (start, end) = (from.toward(to, 0.22) - light * 0.5, from.toward(to, 0.78) - light * 0.5)
  paint_line(pen, start, end, "rgb(255 255 255 / {shine.to_fixed(2)})", 1.7)
}

fn paint_line(pen: CanvasRenderingContext2D, from: Vector, to: Vector, color: Str, width: F64) {
  pen.stroke_style = color
  pen.line_width = width
  pen.begin_path()
  pen.move_to(from.x, from.y)
  pen.line_to(to.x, to.y)
  pen.stroke()
}
