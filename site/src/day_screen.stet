// One day along the whole pipeline.
import calls
import icons { Icon }
import locale
import router
import time { Date }
import widgets/dialog
import ../../share/wording { count_text, gap_text }
import ../../src/days { DayReport, NewRoute }
import ../../src/history
import ./closing_bars { DayClosing }
import ./counts_dialog { CountsDialog }
import ./flow { Flow }
import ./history_list { HistoryList }
import ./layout { Shell }
import ./parts { RemainderStat }
import ./unexplained_chart { UnexplainedChart }

pub view DayLayout(day: Date, children: view()) at "/days/{day}" in Shell {
  live today = await Server.days.today()
  live report = await Server.days.report(day)
  live lines = await Server.history.of_day(day)
  var counting_id: Int? = none

  <title>{locale.date(day)}</title>
  <header>
    <hgroup>
      <h1>{locale.date(day, :full)}</h1>
      <p>{completeness(@report, is_today: day == @today)}</p>
    </hgroup>
    <DayPicker day={day} today={@today}/>
  </header>
  <DayClosing standing={@report.standing} may_close={@report.may_close}/>
  if @report.stages.is_empty() {
    if @report.new_route is some(route) {
      <p class="empty">"The pipeline had no stages on this day."</p>
      <OlderStages route={route} may_restage={@report.may_restage}/>
    } else {
      <p class="empty"><a href="/pipeline">"There are no stages yet."</a></p>
    }
  } else {
    <DayStats report={@report}/>
    <div class="halves">
      <section class="stack">
        <h2>"Counts and gaps"</h2>
        <Flow day={day} report={@report} on.count={@counting_id = value}/>
        if @report.new_route is some(route) {
          <OlderStages route={route} may_restage={@report.may_restage}/>
        }
      </section>
      <section class="stack">
        <h2>"Unexplained at each step"</h2>
        <UnexplainedChart chart={@report.chart}/>
        <h2>"History"</h2>
        <HistoryList lines={@lines}/>
      </section>
    </div>
  }
  if @report.stages.first_where(it => it.id == @counting_id) is some(stage) {
    <CountsDialog
      key={stage.id}
      day={day}
      stage_id={stage.id}
      stage_name={stage.name}
      counts={stage.counts}
      on.close={@counting_id = none}
    />
  }
  children()
}

view DayScreen(day: Date) at "/days/{day}" in DayLayout {}

fn completeness(report: DayReport, is_today: Bool) -> Text {
  counts = match report.missing_counts {
    0 => "Every count is in."
    1 => "1 count is missing."
    else => "{report.missing_counts} counts are missing."
  }

  if is_today { "{counts} The day isn't over in UTC." } else { counts }
}

view DayPicker(day: Date, today: Date) {
  var chosen: Date? = day

  // Each digit that's typed makes another date, so this waits until the typing has stopped.
  action go_to_chosen() {
    restart if running

    await sleep(600ms)
    if @chosen is some(other) and other != day and other.year >= 1970 and other <= today {
      router.push("/days/{other}")
    }
  }

  <nav class="row day-picker" aria-label="Days">
    if day.plus_days(-1) is some(earlier) {
      <a class="button icon" href="/days/{earlier}" aria-label="Previous day">
        <Icon name={icons.chevron_left}/>
      </a>
    }
    <input
      type="date"
      aria-label="Day"
      value={edit @chosen}
      max="{today}"
      on.input={go_to_chosen()}
    />
    if day.plus_days(1) is some(later) and later <= today {
      <a class="button icon" href="/days/{later}" aria-label="Next day">
        <Icon name={icons.chevron_right}/>
      </a>
    }
  </nav>
}

view DayStats(report: DayReport) {
  <dl class="stats">
    <div>
      <dt>"First count"</dt>
      <dd class.muted={report.first_count is none}>{count_text(report.first_count)}</dd>
      <dd>"received by {report.stages.first()?.name else ""}"</dd>
    </div>
    <div>
      <dt>"Last count"</dt>
      <dd class.muted={report.last_count is none}>{count_text(report.last_count)}</dd>
      <dd>"sent by {report.stages.last()?.name else ""}"</dd>
    </div>
    <div>
      <dt>"Difference"</dt>
      <dd class.muted={report.difference is none}>{gap_text(report.difference)}</dd>
      <dd>"from first to last"</dd>
    </div>
    <RemainderStat
      remainder={report.remainder}
      is_complete={report.missing_counts == 0}
      is_reconciled={report.is_reconciled}
    />
  </dl>
}

view OlderStages(route: NewRoute, may_restage: Bool) {
  live decision = calls.deciding_on(route)

  fn restage() {
    if await dialog.confirm(
      "Change this day's stages?",
      detail: route.route,
      accept: "Change them",
    ) {
      await Server.days.use_current_pipeline(@decision.seen)
    }
  }

  <div class="row">
    <small class="muted">"This day has kept the stages of an earlier pipeline."</small>
    if may_restage {
      <button class="small" on.click={await restage()}>"Use the current pipeline"</button>
    }
  </div>
}
