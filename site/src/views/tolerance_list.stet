// The differences within tolerance, folded away under the cards.
import fields
import extra/data_table
import ../desk
import ../rules/comparison { Section }
import ../rules/kerb { Span }
import ../rules/street { Source }
import ../rules/terms { terms_along }
import ../words
import ./difference_buttons { RemedyButton, ShowButton }
import ./lines { Lines }

data Row { difference: Section }
Row is fields.Fields

const columns = [
  data_table.column("kerb", "Kerb", width: 160, has_data: false),
  data_table.column("orders", "The order says", cell_class: "wrap", has_data: false),
  data_table.column("signs", "The signs say", cell_class: "wrap", has_data: false),
  data_table.column("change", "Keep the order", cell_class: "wrap", has_data: false),
  data_table.column("amend", "Keep the signs", cell_class: "wrap", has_data: false),
  data_table.actions_column("Actions", width: 100),
]

pub view ToleranceList() {
  live rows = desk.within_tolerance.map(difference => Row { difference })
  live table =
    data_table.table(@rows, row => "{row.difference.span.from}", columns, is_paged: false)

  <details class="card tolerance-list">
    <summary>"Within tolerance ({@rows.size})"</summary>
    <data_table.Table table={@table} label="Within tolerance">
      view cell(row, field) {
        span = row.difference.span
        match field {
          "orders" => <Wording source={:orders} span={span}/>
          "signs" => <Wording source={:signs} span={span}/>
          "change" => <RemedyButton difference={row.difference} remedy={:change_sign}/>
          "amend" => <RemedyButton difference={row.difference} remedy={:amend_order}/>
          "actions" => <ShowButton difference={row.difference} label="Show {words.span(span)}"/>
          else => "{words.span(span)}"
        }
      }
    </data_table.Table>
  </details>
}

view Wording(source: Source, span: Span) {
  terms = terms_along(desk.street.stretches(source), span)

  <Lines text={words.what_is_along(terms, span, source)}/>
}
