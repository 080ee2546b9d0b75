// A table that has a row for each class of cattle, and a field in each cell.
import fields
import extra/data_table
import ../model/herd { Class }

data ClassRow { class: Class }
ClassRow is fields.Fields

pub fn heading(name: Str, label: Str) -> data_table.Column {
  data_table.column(name, label, numeric: true, has_data: false)
}

pub view ClassTable(label: Str, headings: [data_table.Column], entry: view(Class, Text)) {
  live columns = [data_table.column("class", "Class", sortable: false)] + headings
  live table =
    data_table.table(Class.all.map(class => ClassRow { class }), row => row.class.name, @columns)

  <data_table.Table table={@table} label={label} cards={false} class="class-table">
    view cell(row, name) {
      if name == "class" { {row.class.label} } else { entry(row.class, name) }
    }
  </data_table.Table>
}
