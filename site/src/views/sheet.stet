// What the panel's tables have in common.
import fields
import icons { Icon }
import extra/data_table { Column, column }
import ../rules/design { Support }

// West, Core and East, for rows that have a field with each support's name.
pub fn support_columns() -> List<Column> {
  Support.all.map(support => column(support.name, support.label))
}

// A table that begins with the top floor. `support_cell` draws what's in the support columns, and
// `cell` all the rest. With no rows it says `empty`, or if that's none, hides and keeps its order.
pub view Sheet<T: fields.Fields + Owned + Copy>(
  label: Str,
  rows: List<T>,
  id_of: fn(T) -> Text,
  columns: List<Column>,
  cell: view(T, Text),
  support_cell: view(T, Support),
  empty: Str? = none,
  ...div,
) {
  live table = data_table.table(rows, id_of, columns, default_sort: "-floor", is_paged: false)

  if not rows.is_empty() or empty is not none {
    <data_table.Table
      class="sheet"
      table={@table}
      label={label}
      cards={false}
      empty={empty else ""}
      ...
    >
      view cell(row, field) {
        if Support.from_name(field) is some(support) {
          <span class="{support.name}">support_cell(row, support)</span>
        } else {
          cell(row, field)
        }
      }
    </data_table.Table>
  }
}

pub view DownloadButton(...button) {
  <button class="ghost small end" ...><Icon name={icons.download}/>"CSV"</button>
}
