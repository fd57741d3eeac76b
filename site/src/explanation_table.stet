// Every explanation of a period, to search, sort and filter.
import fields
import time { Date }
import extra/data_table { DataTable, FilterOption, column }
import ../../share/directions { Direction }
import ../../share/wording { events_text }
import ../../src/explanation { Status }
import ../../src/gaps { ShownExplanation }
import ../../src/inbox
import ../../src/period { Length, Period }
import ./explanation_card { StatusBadge, status_label }
import ./parts { day_text }
import ./period_picker { PeriodPicker }

data Row {
  id: Text,
  day: Date,
  step_id: Text?,
  step: Text,
  events: Int,
  direction: Direction,
  reason: Text,
  note: Text,
  author: Text,
  status: Status,
}

Row is fields.Fields

fn row_of(one: ShownExplanation) -> Row {
  Row {
    id: one.id,
    day: one.version.day,
    step_id: if one.has_step { one.step_id } else { none },
    step: one.step_title,
    events: one.details.amount,
    direction: one.direction,
    reason: one.details.reason.label,
    note: one.details.note,
    author: one.author,
    status: one.status,
  }
}

fn link_for(row: Row) -> Href {
  if row.step_id is some(id) { "/days/{row.day}/gaps/{id}" } else { "/days/{row.day}" }
}

pub view ExplanationTable(edit length: Length, edit until: Date?, today: Date) {
  live found = Server.inbox.of_period(Period { length: @length, until: @until })
  live rows = @found.map(all => all.map(row_of))
  live statuses = Status.all.map(it => FilterOption { value: it.name, label: status_label(it) })
  live columns = [
    column("day", "Day"),
    column("step", "Step", filter: true),
    column("events", "Events"),
    column("reason", "Reason", filter: true, cell_class: "wrap", also_shows: ["note"]),
    column("author", "By", filter: true),
    column("status", "Status", options: @statuses),
  ]
  live table = data_table.table(@rows, row => row.id, @columns, default_sort: "-day")

  <PeriodPicker length={edit @length} until={edit @until} latest={today}/>
  if @found.failure is some(error) {
    <p class="alert danger">{error.message}</p>
  } else {
    <DataTable table={@table} label="Explanations" empty="These days have no explanations.">
      view cell(row, field) {
        match field {
          "day" => <a class="row-link" href={link_for(row)}>{day_text(row.day)}</a>
          "events" => <span class="events">{events_text(row.events, row.direction)}</span>
          "reason" => <div>{row.reason}<small class="excerpt">{row.note}</small></div>
          "status" => <StatusBadge status={row.status}/>
          else => "{@table.cell_text(row, field)}"
        }
      }
    </DataTable>
  }
}
