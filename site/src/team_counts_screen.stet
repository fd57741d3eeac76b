// The counts of the stages that this person's teams run, for entering a day's or catching up.
import fields
import time { Date }
import extra/data_table { column }
import ../../share/wording { count_text, gap_text }
import ../../src/counts { StageLog, TeamDay }
import ../../src/days
import ../../src/period { Length, Period }
import ./counts_dialog { CountsDialog }
import ./layout { Shell }
import ./parts { day_text }
import ./period_picker { PeriodPicker }

view TeamCountsScreen(edit length: Length = 7, edit until: Date? = none) at "/counts" in Shell {
  live today = await Server.days.today()
  live logs = await Server.counts.of_my_teams(Period { length: @length, until: @until })

  <title>"Your counts"</title>
  <header>
    <hgroup>
      <h1>"Your counts"</h1>
      <p>"What your stage received and sent, from midnight to midnight in UTC."</p>
    </hgroup>
    <PeriodPicker length={edit @length} until={edit @until} latest={@today}/>
  </header>
  if @logs.is_empty() {
    <p class="empty">
      "Only a stage's team can enter its counts. Ask an admin to put you on yours."
    </p>
  }
  for log in @logs { <StageTable log={log}/> }
}

data Row {
  day: Date,
  from_previous: Int?,
  received: Int?,
  inside: Int?,
  sent: Int?,
  to_next: Int?,
  is_closed: Bool,
}

Row is fields.Fields

fn row_of(entry: TeamDay) -> Row {
  Row {
    day: entry.day,
    from_previous: entry.gap_before,
    received: entry.counts.received,
    inside: entry.gap_inside,
    sent: entry.counts.sent,
    to_next: entry.gap_after,
    is_closed: entry.is_closed,
  }
}

view StageTable(log: StageLog) {
  var counting_day: Date? = none
  live columns = [
    column("day", "Day"),
    column("received", "Received"),
    column("sent", "Sent"),
    column("from_previous", "Handover in"),
    column("inside", "Inside"),
    column("to_next", "Handover out"),
    data_table.actions_column("Enter counts", width: 88),
  ]
  live table =
    data_table.table(log.days.map(row_of), row => "{row.day}", @columns, default_sort: "-day")

  <section>
    <h2>{log.name}</h2>
    <data_table.Table table={@table} label="{log.name}'s counts">
      view cell(row, field) {
        match field {
          "day" => <a href="/days/{row.day}">{day_text(row.day)}</a>
          "received" => <CountCell count={row.received}/>
          "sent" => <CountCell count={row.sent}/>
          "from_previous" => <GapCell gap={row.from_previous}/>
          "inside" => <GapCell gap={row.inside}/>
          "to_next" => <GapCell gap={row.to_next}/>
          _ if row.is_closed => <span class="badge">"Closed"</span>
          else => {
            <button
              class="small"
              aria-label="Enter {log.name}'s counts for {day_text(row.day)}"
              on.click={@counting_day = row.day}
            >
              if row.received is none or row.sent is none { "Enter" } else { "Edit" }
            </button>
          }
        }
      }
    </data_table.Table>
    if @table.page_count > 1 { <data_table.Footer table={@table} label={log.name}/> }
    if log.days.first_where(it => it.day == @counting_day) is some(entry) {
      <CountsDialog
        key={entry.day}
        day={entry.day}
        stage_id={log.id}
        stage_name={log.name}
        counts={entry.counts}
        on.close={@counting_day = none}
      />
    }
  </section>
}

view CountCell(count: Int?) {
  <span class="figure team-count" class.warning={count is none}>{count_text(count)}</span>
}

// A dash is a gap that isn't known, or a handover that the stage doesn't have.
view GapCell(gap: Int?) {
  <span class="figure muted">
    if gap is none { "—" } else { {gap_text(gap)} }
  </span>
}
