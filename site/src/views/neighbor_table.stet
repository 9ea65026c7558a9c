// The odd tree's values beside those of its neighbors, with a repair's changes marked.
import fields
import extra/data_table { Column }
import ../rules/formats
import ../rules/oddity { Oddity }
import ../rules/plot { Plot }

const neighbor_count = 4

data Row { tree: Size, tag: Text }
pub Row is fields.Fields

// `touched` has the trees that the repair would alter, which are listed however far off they are.
pub view NeighborTable(plot: Plot, repaired: Plot, oddity: Oddity, touched: List<Size>) {
  live trees = Set.of(touched + plot.neighbors(oddity.tree, neighbor_count) + [oddity.tree])
  live rows = plot.all_trees()
    .filter(tree => @trees.has(tree))
    .map(tree => Row { tree, tag: plot.trees[tree].tag })
  live columns = columns_for(plot, oddity)
  live table = data_table.table(@rows, row => row.tag, @columns)

  <data_table.Table
    class="neighbors pin-first"
    table={@table}
    label="This tree and its neighbors"
    cards={false}
  >
    view cell(row, field) {
      if field == "tag" {
        <span class="tree-tag" class.odd={row.tree == oddity.tree}>{row.tag}</span>
      } else {
        before = cell_text(plot, row.tree, field, oddity)
        after = cell_text(repaired, row.tree, field, oddity)
        if before == after { {before} } else { <del>{before}</del> " " <ins>{after}</ins> }
      }
    }
  </data_table.Table>
  if @table.page_count > 1 { <data_table.Footer table={@table}/> }
}

// A visit's column has its index for a field.
fn columns_for(plot: Plot, oddity: Oddity) -> List<Column> {
  var columns: List<Column> = [data_table.column("tag", "Tree", sortable: false)]
  for index, visit in plot.visits { columns.push(computed_column("{index}", visit.label)) }
  if oddity.since() is some(since) {
    columns.push(computed_column("growth", formats.period(plot, since, oddity.visit)))
  }

  columns
}

fn computed_column(field: Str, label: Str) -> Column {
  data_table.column(field, label, numeric: true, has_data: false)
}

fn cell_text(plot: Plot, tree: Size, field: Str, oddity: Oddity) -> Text {
  if field.to_int() is some(visit) { return plot.reading(tree, visit)?.label() else "–" }
  growth(plot, tree, oddity).map(cm => formats.signed(cm)) else "–"
}

fn growth(plot: Plot, tree: Size, oddity: Oddity) -> F64? {
  try plot.cm(tree, oddity.visit) - try plot.cm(tree, try oddity.since())
}
