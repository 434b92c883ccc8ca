// The columns of the page's two tables. A field's heading and cells have the class `column-FIELD`,
// so that the styles and the tests needn't know its place or its title.
import extra/data_table { Column }

// Neither table can be sorted.
pub fn named_column(field: Str, title: Str, numeric: Bool = false) -> Column {
  data_table.column(field, title, sortable: false, numeric: numeric, cell_class: "column-{field}")
}

// The data table's own heading has no way to take a class.
pub view Heading(column: Column) {
  <th scope="col" class={column.cell_class} class.numeric={column.numeric}>{column.label}</th>
}
