// A table that has a row for each class of cattle, and a field in each cell.
import fields
import extra/data_table
import ../model/herd { Class }

data ClassRow { class: Class }
ClassRow is fields.Fields

pub view ClassTable<Column: Owned + Copy>(
  label: Str,
  columns: [Column],
  heading: fn(Column) -> Text,
  entry: view(Class, Column),
) {
  // A data table names its columns with text, so each of these is named by its position.
  live headings = [data_table.column("class", "Class", sortable: false)]
    + List.filled_by(columns.size, at => {
      data_table.column("{at}", heading(columns[at]), numeric: true, has_data: false)
    })

  live table =
    data_table.table(Class.all.map(class => ClassRow { class }), row => row.class.name, @headings)

  <data_table.Table table={@table} label={label} cards={false} class="class-table">
    view cell(row, name) {
      if name.to_int() is some(at) { entry(row.class, columns[at]) } else { {row.class.label} }
    }
  </data_table.Table>
}
