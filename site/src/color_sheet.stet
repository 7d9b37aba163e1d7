// The sheet that goes to a customer with the design, to print or to download.
import icons { Icon }
import extra/data_table
import widgets/dialog { Dialog }
import ./cloth { Cloth }
import ./controls { Spool }
import ./download { download }
import ./rules/overlap { bounds_of }
import ./rules/sheet { Column, blocks_of, sheet_columns, sheet_csv }
import ./rules/stitch { in_mm }
import ./studio

// The rows are steps to follow, so they can't be sorted.
fn table_column(column: Column) -> data_table.Column {
  data_table.column(
    column.name,
    column.heading,
    sortable: false,
    numeric: column.is_number,
    cell_class: if column is :parts { "parts" } else { none },
    has_data: false,
  )
}

pub view ColorSheet(on.close) {
  live blocks = blocks_of(studio.sewing)
  live counts_trims = studio.design.trim_over is not none

  // A spool beside each thread's name shows its color.
  live columns = sheet_columns(@counts_trims).filter(it => it is not :color).map(table_column)

  // One page holds every row, so that they're all printed.
  live table = data_table.table(@blocks, block => "{block.number}", @columns, data_table.Query {
    page_size: max(@blocks.size, 1),
  })

  <Dialog class="color-sheet" aria-label="Color sheet" on.close={on.close()}>
    <div class="buttons">
      <button class="primary" on.click={Window.print()}><Icon name={icons.printer}/>"Print"</button>
      <button on.click={download(" colors.csv", "text/csv", sheet_csv(@blocks, @counts_trims))}>
        <Icon name={icons.download}/>"Download CSV"
      </button>
      <button class="ghost" on.click={on.close()}>"Close"</button>
    </div>
    <div class="cover">
      <Cloth
        class="picture"
        sewing={studio.sewing}
        sewn={studio.sewing.stitches.size}
        shows_jumps={false}
        role="img"
        aria-label="The finished embroidery"
      />
      <Facts changes={max(@blocks.size - 1, 0)}/>
    </div>
    <data_table.Table table={@table} label="Threads in order">
      view cell(block, field) {
        match Column.from_name(field) else panic("the table has only the sheet's columns") {
          :thread => <span class="thread"><Spool thread={block.thread}/>{block.thread.label}</span>
          :stitches => "{block.stitches.with_commas()}"
          column => "{block.cell(column)}"
        }
      }
    </data_table.Table>
  </Dialog>
}

view Facts(changes: Int) {
  live bounds = bounds_of(studio.sewing.stitches)

  <div>
    <h2>{studio.design.shown_title()}</h2>
    <dl class="facts">
      <dt>"Size"</dt>
      <dd>"{in_mm(@bounds.right - @bounds.left)} × {in_mm(@bounds.bottom - @bounds.top)} mm"</dd>
      <dt>"Stitches"</dt><dd>{studio.sewing.stitches.size.with_commas()}</dd>
      <dt>"Threads"</dt><dd>"{studio.design.threads().size}"</dd>
      <dt>"Thread changes"</dt><dd>"{changes}"</dd>
      <dt>"Stitch length"</dt><dd>"up to {in_mm(studio.design.max_length)} mm"</dd>
    </dl>
  </div>
}
