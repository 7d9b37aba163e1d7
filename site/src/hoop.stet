// The hoop, with the embroidery in it.
import extra/zoomable { Zoom, Zoomable }
import ./cloth { Cloth }
import ./marks
import ./playback
import ./studio
import ./surface { Surface }

pub view Hoop() {
  var zoom = Zoom.new()

  <Zoomable label="Hoop" class="stage" zoom={edit @zoom} fills wheel_zooms most={6.0}>
    <div class="hoop">
      <Cloth
        class="cloth"
        sewing={studio.sewing}
        zoom={@zoom.scale}
        sewn={playback.sewn}
        shows_jumps={marks.shows_jumps}
        role="img"
        aria-label="The embroidery"
      />
      <Surface zoom={@zoom.scale}/>
    </div>
  </Zoomable>
}
