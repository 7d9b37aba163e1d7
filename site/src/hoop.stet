// The hoop, with the embroidery in it.
import extra/zoomable { Zoom, Zoomable }
import ./cloth { Cloth, picture_height, picture_width }
import ./crosshair { Crosshair }
import ./marks
import ./playback
import ./rules/vector { Vector }
import ./studio
import ./surface { Surface }
import ./words { edge_warning, names_of }

pub view Hoop() {
  var zoom = Zoom.new()

  fn center_on(at: Vector) {
    if @zoom.scale == 1.0 { return }
    (across, down) = (at.x / F64(picture_width), at.y / F64(picture_height))
    @zoom = Zoom.new(@zoom.scale, 0.5 + across, 0.5 + down)
  }

  <Zoomable label="Hoop" class="stage" zoom={edit @zoom} fills wheel_zooms most={6.0}>
    <div class="hoop">
      <Cloth
        class="cloth"
        sewing={studio.sewing}
        zoom={@zoom.scale}
        sewn={playback.sewn}
        shows_jumps={marks.shows_jumps}
        role="img"
        aria-label="The embroidery"
      />
      <Surface zoom={@zoom.scale}/>
      <Crosshair zoom={@zoom.scale} on.aim={center_on(value)}/>
    </div>
  </Zoomable>
}

// It stays for as long as it's true, however the shapes came to be there.
pub view EdgeWarning() {
  live clips = studio.design.flattened()

  if not @clips.is_empty() {
    <p class="alert warning note edge-warning" role="alert">
      {edge_warning(names_of(@clips), @clips.size)}
    </p>
  }
}
