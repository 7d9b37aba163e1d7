// The hoop, with the embroidery in it.
import extra/zoomable { Zoom, Zoomable }
import ./cloth { Cloth, picture_height, picture_width }
import ./marks { JumpMarks, Needle }
import ./playback
import ./studio

pub view Hoop() {
  var zoom = Zoom.new()

  <Zoomable label="Hoop" class="stage" zoom={edit @zoom} fills wheel_zooms most={6.0}>
    <div class="hoop">
      <Cloth
        class="cloth"
        sewing={studio.sewing}
        zoom={@zoom.scale}
        sewn={playback.sewn} shows_jumps={marks.shows_jumps}
        role="img"
        aria-label="The embroidery"
      />
      <svg
        viewBox="{-picture_width / 2} {-picture_height / 2} {picture_width} {picture_height}"
        aria-hidden="true"
      >
        <JumpMarks/>
        <Needle/>
      </svg>
    </div>
  </Zoomable>
}
