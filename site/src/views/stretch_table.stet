// The stretches of the orders or of the survey, as they were entered.
import fields
import icons { Icon }
import extra/data_table
import ../desk
import ../forms/stretch_draft { StretchDraft }
import ../rules/kerb { Stretch }
import ../rules/street { Source }
import ../words
import ./stretch_form

data Row { index: Int, from: Int, place: Text, length: Int, users: Text, hours: Text }
Row is fields.Fields

fn row_for(index: Int, stretch: Stretch) -> Row {
  Row {
    index,
    from: stretch.span.from,
    place: words.span(stretch.span),
    length: stretch.span.size(),
    users: stretch.restriction.map(rule => words.users(rule.users)) else "Surveyed, with no sign",
    hours: stretch.restriction.map(rule => words.times(rule.hours)) else "",
  }
}

const columns = [
  data_table.column("from", "Kerb", width: 140),
  data_table.column("length", "Length", width: 120),
  data_table.column("users", "Restriction", cell_class: "wrap"),
  data_table.column("hours", "Days and hours", cell_class: "wrap"),
  data_table.actions_column("Actions", width: 104),
]

table advice(source: Source) -> Str {
  :orders => "Enter each stretch as the order words it. Kerb that no order covers is unrestricted."
  :signs  => "Enter each stretch as it is signed, and those with no sign too. Kerb that isn’t listed counts as not surveyed."
}

pub view StretchTable(source: Source) {
  live stretches = desk.street.stretches(source)
  live rows = List.filled_by(@stretches.size, index => row_for(index, @stretches[index]))
  live table = data_table.table(
    @rows,
    row => "{row.index} {row.place}",
    columns,
    default_sort: "from",
    is_paged: false,
  )

  fn edit_row(index: Int) {
    stretch_form.open(StretchDraft.editing(desk.street, source, @stretches[index]))
  }

  <div class="card stack">
    <div class="panel-heading">
      <p>{advice(source)}</p>
      <button class="primary" on.click={stretch_form.open(StretchDraft.next(desk.street, source))}>
        <Icon name={icons.plus}/>"Add a stretch"
      </button>
    </div>
    <data_table.Table
      table={@table}
      label={source.label}
      empty="Nothing has been entered yet."
      style.max-height="75vh"
    >
      view cell(row, field) {
        match field {
          "from" => "{row.place}"
          "length" => "{words.distance(row.length)}"
          // A delete replaces the buttons. If the next stretch took over the deleted one's, the
          // second half of a double click would delete that too.
          "actions" => <RowButtons
            key={@stretches.size}
            name="{row.place}, {row.users}"
            on.edit={edit_row(row.index)}
            on.delete={desk.delete_stretch(source, row.index)}
          />
          else => "{@table.cell_text(row, field)}"
        }
      }
    </data_table.Table>
  </div>
}

view RowButtons(name: Str, on.edit, on.delete) {
  <button class="ghost icon small" aria-label="Edit {name}" data-tip="Edit" on.click={on.edit()}>
    <Icon name={icons.pencil}/>
  </button>

  <button
    class="ghost icon small"
    aria-label="Delete {name}"
    data-tip="Delete"
    on.click={on.delete()}
  >
    <Icon name={icons.trash_2}/>
  </button>
}
