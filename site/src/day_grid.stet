// A row for each day and a column for each step, tinted by what's unexplained there.
import fields
import icons { Icon }
import locale
import time { Date }
import extra/data_table
import ../../share/wording { gap_text }
import ../../src/chart { Bar }
import ../../src/figures { ShownStep }
import ../../src/overview { DaySummary }
import ./parts { day_text }

data DayRow { day: Date, unexplained: Int?, missing_counts: Int, is_closed: Bool }
DayRow is fields.Fields

pub view DayGrid(days: List<DaySummary>, steps: List<Bar>) {
  live rows = days.map(it => DayRow {
    day: it.day,
    unexplained: it.remainder.known_total(is_complete: it.missing_counts == 0),
    missing_counts: it.missing_counts,
    is_closed: it.standing.closing is not none,
  })

  live columns = [data_table.column("day", "Day"), data_table.column("unexplained", "In all")]
    + steps.map(
      step => data_table.column(step.id, step.title, cell_class: "step-cell", has_data: false)
    )
  live table = data_table.table(@rows, row => "{row.day}", @columns, default_sort: "-day")
  live largest =
    days.flat_map(it => it.steps).map(it => (it.gap?.unexplained else 0).abs()).max() else 0

  <data_table.Table table={@table} label="Days" class="day-grid pin-first" cards={false}>
    view cell(row, field) {
      match field {
        "day" => {
          <a href="/days/{row.day}">{day_text(row.day)}</a>
          if row.is_closed {
            <span class="closed-mark" role="img" aria-label="Closed">
              <Icon name={icons.lock}/>
            </span>
          }
        }
        "unexplained" => <DayTotal row={row}/>
        else => if step_on(days, row.day, field) is some(step) {
          <StepCell day={row.day} step={step} largest={@largest}/>
        }
      }
    }
  </data_table.Table>
  if @table.page_count > 1 { <data_table.Footer table={@table}/> }
}

// It's none if the pipeline didn't have that step on that day.
fn step_on(days: [DaySummary], day: Date, id: Str) -> ShownStep? {
  (try days.first_where(it => it.day == day)).steps.first_where(it => it.id == id)
}

view DayTotal(row: DayRow) {
  <span class="day-total">
    match row.unexplained {
      none => <span class="warning">"unknown"</span>
      some(total) if row.missing_counts == 0 => "{total.with_commas()}"
      some(total) => <span class="warning">"at least {total.with_commas()}"</span>
    }
  </span>
}

view StepCell(day: Date, step: ShownStep, largest: Int) {
  live left = step.gap?.unexplained
  live description = "{step.title}, {day_text(day)}: {state_text(step)}"

  // The square root keeps a small remainder visible beside a large one.
  live heat = 12.0 + 38.0 * (F64((@left else 0).abs()) / F64(max(largest, 1))).sqrt()

  <a
    class="heat"
    class.lost={(@left else 0) > 0}
    class.extra={(@left else 0) < 0}
    class.within={step.judgment?.verdict is some(:within)}
    class.unknown={@left is none}
    style.--heat="{@heat.round()}%"
    href="/days/{day}/gaps/{step.id}"
    aria-label={@description}
    data-tip={@description}
  >
    match @left {
      none => "?"
      some(0) => if step.gap?.size == 0 { "·" } else { <Icon name={icons.check} class="success"/> }
      some(events) => "{locale.compact(events.abs())}{if events < 0 { " extra" } else { "" }}"
    }
  </a>
}

fn state_text(step: ShownStep) -> Text {
  gap = step.gap else return "a count is missing"
  if gap.size == 0 { return "the counts agree" }
  if gap.unexplained == 0 { return "fully explained" }
  text = "{gap_text(gap.unexplained)} unexplained"
  if step.judgment?.verdict is some(:within) { "{text}, within tolerance" } else { text }
}
