// One gap and its explanations, in a drawer over its day.
import drafts
import icons { Icon }
import locale
import router
import time { Date }
import widgets/dialog { Sheet }
import ../../share/wording { count_text, gap_text }
import ../../src/figures { GapFigures, ShownStep }
import ../../src/gaps { GapReport }
import ./day_screen { DayLayout }
import ./explanation_card { ExplanationCard }
import ./explanation_forms { NewExplanationForm }
import ./parts { GapVerdict, Meter, tolerance_text }
import ./reviewing { reviewing }

view GapSheet(day: Date, step_id: Text) at "/days/{day}/gaps/{step_id}" in DayLayout {
  live report = await Server.gaps.report(day, step_id)
  live reviews = reviewing()

  fn close() { router.return_to("/days/{day}") }

  <title>"{@report.step.title}, {locale.date(day)}"</title>
  <Sheet side={:right} class="gap-sheet" aria-label={@report.step.title} on.close={close()}>
    <div class="stack">
      <header class="row">
        <hgroup><h2>{@report.step.title}</h2><p>{locale.date(day, :full)}</p></hgroup>
        <button class="ghost icon end" aria-label="Close" on.click={close()}>
          <Icon name={icons.x}/>
        </button>
      </header>
      <Workings report={@report}/>
      <drafts.UnsavedDrafts/>
      <div class="stack" tabindex="-1">
        for one in @report.explanations { <ExplanationCard one={one} reviews={@reviews}/> }
      </div>
      match @report.step.gap {
        _ if @report.is_closed => <p class="alert">
          "This day is closed, so its explanations can't change."
        </p>
        none => <p class="alert">"Nobody can explain this gap until both of its counts are in."</p>
        some(gap) if gap.size == 0 => <p class="alert success">"The counts agree."</p>
        some(gap) if gap.unexplained == 0 => <p class="alert success">
          "This gap is fully explained."
        </p>
        some(gap) => <NewExplanationForm version={@report.version} gap={gap}/>
      }
    </div>
  </Sheet>
}

// The subtraction that gives the gap, and then the one that gives what's left of it.
view Workings(report: GapReport) {
  <dl class="workings">
    <div><dt>{report.from.name}</dt><dd>{count_text(report.from.count)}</dd></div>
    <div><dt>{report.to.name}</dt><dd>{count_text(report.to.count)}</dd></div>
    <div class="total"><dt>"Gap"</dt><dd>{gap_text(report.step.gap?.size)}</dd></div>
    if report.step.gap is some(gap) and gap.size != 0 { <Progress gap={gap}/> }
  </dl>
  if report.step.gap is some(gap) and gap.size != 0 {
    <Meter gap={gap} verdict={report.step.judgment?.verdict}/>
  }
  <AgainstLimit step={report.step}/>
}

view AgainstLimit(step: ShownStep) {
  <dl class="against-limit">
    <div><dt>"Tolerance"</dt><dd>{tolerance_text(step.tolerance)}</dd></div>
    if step.gap is some(gap) and step.judgment is some(judgment) {
      <div><dt>"Limit"</dt><dd>{judgment.limit.with_commas()}</dd></div>
      <div><dt>"Verdict"</dt><dd><GapVerdict gap={gap} judgment={judgment}/></dd></div>
    }
  </dl>
}

view Progress(gap: GapFigures) {
  <div><dt>"Accepted explanations"</dt><dd>{gap.explained.with_commas()}</dd></div>
  <div class="total"><dt>"Unexplained"</dt><dd>{gap_text(gap.unexplained)}</dd></div>
  if gap.in_review > 0 {
    <div class="muted"><dt>"of which in review"</dt><dd>{gap.in_review.with_commas()}</dd></div>
  }
}
