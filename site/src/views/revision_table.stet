// A table that sets a figure as written beside the same figure as revised.
import fields
import extra/data_table

// Its rows have the fields `written` and `revised`. The second is marked where the two differ.
pub view RevisionTable<T: fields.Fields + Owned + Copy>(table: data_table.table<T>, label: Str) {
  <data_table.Table table={table} label={label}>
    view cell(row, field) {
      text = table.cell_text(row, field)
      if field == "revised" and text != table.cell_text(row, "written") {
        <ins>{text}</ins>
      } else {
        {text}
      }
    }
  </data_table.Table>
  if table.page_count > 1 { <data_table.Footer table={table}/> }
}
