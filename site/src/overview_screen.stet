// How well the latest days have been reconciled, and where the rest went.
import browser
import icons { Icon }
import locale
import time { Date }
import ../../src/overview { Overview, ReasonTotal }
import ../../src/period { Length, Period }
import ../../src/spreadsheet
import ./closing_bars { PeriodClosing }
import ./day_grid { DayGrid }
import ./layout { Shell }
import ./parts { RemainderStat, percent }
import ./period_picker { PeriodPicker }
import ./unexplained_chart { UnexplainedChart }

view OverviewScreen(edit length: Length = 14, edit until: Date? = none) at "/" in Shell {
  live summary = await Server.overview.of_period(Period { length: @length, until: @until })

  fn download() {
    last_day = @summary.days.first()?.day else return
    text = await Server.spreadsheet.of_days(@summary.days.map(it => it.day))

    // Without the mark at the start, Excel misreads the arrows in the steps' names.
    Files.download(File(["\u{feff}{text}"], "gaps-{last_day}.csv"))
  }

  <title>"Overview"</title>
  <header>
    <hgroup>
      <h1>"Overview"</h1>
      if @summary.days.last() is some(first) and @summary.days.first() is some(last) {
        <p>"{locale.date(first.day)} to {locale.date(last.day)}"</p>
      }
    </hgroup>
    <PeriodPicker length={edit @length} until={edit @until} latest={@summary.days.first()?.day}/>
  </header>
  if @summary.days.is_empty() {
    <NothingCounted/>
  } else {
    <PeriodStats summary={@summary}/>

    // The key keeps the choice of another period from passing for someone else's change.
    <PeriodClosing
      key={(@summary.days.first()?.day, @summary.days.size)}
      days={@summary.days}
      may_close={@summary.may_close}
    />
    <div class="halves">
      <section class="stack">
        <h2>"Unexplained at each step"</h2>
        <UnexplainedChart chart={@summary.chart}/>
      </section>
      <section class="stack">
        <h2>"Where the rest went"</h2>
        <Reasons totals={@summary.reasons}/>
      </section>
    </div>
    <section>
      <header>
        <h2>"Unexplained on each day"</h2>
        <button class="ghost small" on.click={await download()}>
          <Icon name={icons.download}/>"Download as CSV"
        </button>
      </header>
      <DayGrid days={@summary.days} steps={@summary.chart.bars}/>
      <small class="muted">
        "A grey gap is within its tolerance. A tick is one that's fully explained, a dot means that the counts agree, and a question mark means that one is missing. A lock marks a closed day."
      </small>
    </section>
  }
}

view NothingCounted() {
  <p class="muted">"There are no counts for these days."</p>
  <ol class="columns first-steps">
    <li class="card stack">
      <h2><a href="/pipeline">"1. Lay out the pipeline"</a></h2>
      <p>
        "An admin invites people, lists the stages from arrival to billing, and gives each a team."
      </p>
    </li>
    <li class="card stack">
      <h2><a href="/counts">"2. Enter the counts"</a></h2>
      <p>
        "Each team types in what its stage received and sent on each day. The gaps follow from those."
      </p>
    </li>
    <li class="card stack">
      <h2><a href="/explanations">"3. Explain the gaps"</a></h2>
      <p>"Engineers claim part of a gap and say why, and a lead accepts or rejects each claim."</p>
    </li>
  </ol>
}

view PeriodStats(summary: Overview) {
  live explained = summary.reasons.sum(it => it.events)
  live known = @explained + summary.remainder.total()
  live missing = summary.days.sum(day => day.missing_counts)
  live reconciled = summary.days.count(day => day.is_reconciled)

  <dl class="stats">
    <RemainderStat
      remainder={summary.remainder}
      is_complete={@missing == 0}
      is_reconciled={@reconciled == summary.days.size}
    />
    <div>
      <dt>"Explained"</dt>
      <dd>
        if @known == 0 { "—" } else { {share_text(@explained, @known)} }
      </dd>
      <dd>"of known gaps and changes across missing counts"</dd>
    </div>
    <div>
      <dt>"Days reconciled"</dt>
      <dd>"{@reconciled} of {summary.days.size}"</dd>
      <dd>"every count in, no gap over its limit"</dd>
    </div>
    <div>
      <dt>"Missing counts"</dt>
      <dd class.warning={@missing > 0}>"{@missing}"</dd>
      <dd>"on {summary.days.count(day => day.missing_counts > 0).with_noun("day", "days")}"</dd>
    </div>
  </dl>
}

// This rounds down, so that it only says 100% when nothing at all is left.
fn share_text(part: Int, whole: Int) -> Text {
  if part == whole { return "100%" }
  tenths = min((F64(part) * 1_000.0 / F64(whole)).floor(), 999.0)
  "{(tenths / 10.0).to_fixed(1)}%"
}

expect share_text(999_999, 1_000_000) == "99.9%" and share_text(1, 8) == "12.5%"

view Reasons(totals: List<ReasonTotal>) {
  live most = totals.first()?.events else 0

  if totals.is_empty() {
    <p class="muted">"No explanation has been accepted for these days."</p>
  }
  <ul class="reasons">
    for total in totals {
      <li>
        <span>{total.reason.label}</span>
        <span class="events">{total.events.with_commas()}</span>
        <span class="share" style.width="{percent(total.events, @most)}%"></span>
      </li>
    }
  </ul>
}
