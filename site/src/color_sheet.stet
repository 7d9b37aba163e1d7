// The sheet that goes to a customer with the design, to print or to download.
import fields
import icons { Icon }
import extra/data_table
import widgets/dialog { Dialog }
import ./cloth { Cloth }
import ./controls { Spool }
import ./download { download }
import ./rules/overlap { bounds_of }
import ./rules/sheet { blocks_of, sheet_csv }
import ./rules/stitch { in_mm }
import ./rules/thread { Thread }
import ./studio

data Row {
  number: Int,
  thread: Thread,
  parts: Text,
  stitches: Text,
  meters: Text,
  jumps: Int,
  trims: Int,
}

pub Row is fields.Fields

// The rows are steps to follow, so they can't be sorted.
const columns = [
  data_table.column("number", "Step", sortable: false),
  data_table.column("thread", "Thread", sortable: false),
  data_table.column("parts", "Sews", sortable: false, cell_class: "parts"),
  data_table.column("stitches", "Stitches", sortable: false, numeric: true),
  data_table.column("meters", "Meters sewn", sortable: false, numeric: true),
  data_table.column("jumps", "Jumps to snip", sortable: false, numeric: true),
]

const trims_column = data_table.column("trims", "Trims", sortable: false, numeric: true)

pub view ColorSheet(on.close) {
  live blocks = blocks_of(studio.sewing)
  live rows = @blocks.map(it => Row {
    number: it.number,
    thread: it.thread,
    parts: it.parts,
    stitches: it.stitches.with_commas(),
    meters: it.meters(),
    jumps: it.loose_jumps,
    trims: it.trims,
  })

  live counts_trims = studio.design.trim_over is not none
  live shown_columns = columns.list() + if @counts_trims { [trims_column] } else { [] }

  // One page holds every row, so that they're all printed.
  live table = data_table.table(@rows, row => "{row.number}", @shown_columns, data_table.Query {
    page_size: max(@rows.size, 1),
  })

  <Dialog class="color-sheet" aria-label="Color sheet" on.close={on.close()}>
    <div class="buttons">
      <button class="primary" on.click={Window.print()}><Icon name={icons.printer}/>"Print"</button>
      <button on.click={download(" colors.csv", "text/csv", sheet_csv(@blocks, @counts_trims))}>
        <Icon name={icons.download}/>"Download CSV"
      </button>
      <button class="ghost" on.click={on.close()}>"Close"</button>
    </div>
    <div class="cover">
      <Cloth
        class="picture"
        sewing={studio.sewing}
        sewn={studio.sewing.stitches.size}
        shows_jumps={false}
        role="img"
        aria-label="The finished embroidery"
      />
      <Facts changes={max(@blocks.size - 1, 0)}/>
    </div>
    <data_table.Table table={@table} label="Threads in order">
      view cell(row, field) {
        if field == "thread" {
          <span class="thread"><Spool thread={row.thread}/>{row.thread.label}</span>
        } else {
          "{@table.cell_text(row, field)}"
        }
      }
    </data_table.Table>
  </Dialog>
}

view Facts(changes: Int) {
  live bounds = bounds_of(studio.sewing.stitches)

  <div>
    <h2>{studio.design.shown_title()}</h2>
    <dl class="facts">
      <dt>"Size"</dt>
      <dd>"{in_mm(@bounds.right - @bounds.left)} × {in_mm(@bounds.bottom - @bounds.top)} mm"</dd>
      <dt>"Stitches"</dt><dd>{studio.sewing.stitches.size.with_commas()}</dd>
      <dt>"Threads"</dt><dd>"{studio.design.threads().size}"</dd>
      <dt>"Thread changes"</dt><dd>"{changes}"</dd>
      <dt>"Stitch length"</dt><dd>"up to {in_mm(studio.design.max_length)} mm"</dd>
    </dl>
  </div>
}
