// What leaves the page, for a machine or for a customer.
import icons { Icon }
import widgets/menus { Menu, MenuItem }
import ./color_sheet { ColorSheet }
import ./download { download }
import ./rules/dst { dst_file }
import ./rules/program { coordinates_csv }
import ./studio

pub view Exports() {
  var shows_sheet = false

  <button disabled={studio.design.clips.is_empty()} on.click={@shows_sheet = true}>
    <Icon name={icons.swatch_book}/>"Color sheet"
  </button>
  if @shows_sheet and not studio.design.clips.is_empty() {
    <ColorSheet on.close={@shows_sheet = false}/>
  }
  <Menu disabled={studio.design.clips.is_empty()}>
    view label() { <Icon name={icons.download}/>"Stitches" }
    <MenuItem on.click={download(".csv", "text/csv", coordinates_csv(studio.design))}>
      "Coordinates (CSV)"
    </MenuItem>
    <MenuItem on.click={download(".dst", "application/octet-stream", dst_file(studio.design))}>
      "Machine file (DST)"
    </MenuItem>
  </Menu>
}
