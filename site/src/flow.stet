// A day's stages from top to bottom, with the gap inside each and the gaps between them.
import icons { Icon }
import time { Date }
import ../../share/wording { count_text, gap_text }
import ../../src/days { DayReport, ShownStage }
import ../../src/figures { ShownStep }
import ./parts { GapVerdict, Meter }

// `on.count` is given the id of a stage whose counts the person wants to enter.
pub view Flow(day: Date, report: DayReport, on.count: Int) {
  <ol class="stages">
    for i, stage in report.stages {
      <li>
        <div class="stage">
          <StageCounts stage={stage} on.count={on.count(stage.id)}/>
          if report.steps.get(2 * i) is some(step) { <GapRow day={day} step={step}/> }
        </div>
        if report.steps.get(2 * i + 1) is some(step) {
          <div class="handover"><GapRow day={day} step={step}/></div>
        }
      </li>
    }
  </ol>
  <p class="sum">
    if report.first_count is some(first) and report.last_count is some(last) {
      "The gaps add up to the first count minus the last: "
      <span class="terms">
        "{sum_text(report.steps)} = {first.with_commas()} − {last.with_commas()}"
      </span>
    } else {
      "The gaps can be added up once the first and last counts are in."
    }
  </p>
}

// Writes each known change with its sign, as in "100 − 20 + 220".
fn sum_text(steps: [ShownStep]) -> Text {
  var text = ""
  for term in steps.filter_map(it => if it.gap is none {
    it.blind_spot?.size
  } else {
    it.gap?.size
  }) {
    sign = match (text.is_empty(), term < 0) {
      (true, false) => ""
      (true, true) => "−"
      (false, false) => " + "
      (false, true) => " − "
    }

    text.add("{sign}{term.abs().with_commas()}")
  }

  text
}

view StageCounts(stage: ShownStage, on.count) {
  live is_incomplete = stage.counts.received is none or stage.counts.sent is none

  <div class="stage-head">
    <div class="stage-name">
      <h3>{stage.name}</h3>
      <small>{stage.team}</small>
    </div>
    <Count label="Received" count={stage.counts.received}/>
    <Count label="Sent" count={stage.counts.sent}/>
    <div class="stage-action">
      if stage.may_count {
        <button
          class="small"
          class.primary={@is_incomplete}
          aria-label="Enter counts for {stage.name}"
          on.click={on.count()}
        >
          if @is_incomplete { "Enter" } else { "Edit" }
        </button>
      }
    </div>
  </div>
}

view Count(label: Str, count: Int?) {
  <div class="count">
    <small>{label}</small>
    <span class.missing={count is none}>{count_text(count)}</span>
  </div>
}

view GapRow(day: Date, step: ShownStep) {
  live verdict = step.judgment?.verdict

  <a class="gap" href="/days/{day}/gaps/{step.id}">
    <span class="where">
      <Icon name={if step.is_inside { icons.funnel } else { icons.arrow_down }}/>
      if step.is_inside { "Inside" } else { "Handover" }
    </span>
    match step.gap {
      none => <span class="size muted">"unknown"</span>
      some(gap) if gap.size == 0 => <span class="size muted">"counts agree"</span>
      some(gap) => {
        <span class="size">{gap_text(gap.size)}</span>
        <div class="progress"><Meter gap={gap} verdict={@verdict}/></div>
        if gap.unexplained == 0 {
          <span class="left success">"explained"</span>
        } else {
          <span class="left {if @verdict is some(:within) { "muted" } else { "danger" }}">
            "{gap.unexplained.abs().with_commas()} unexplained"
          </span>
        }
      }
    }
    if step.gap is some(gap) and step.judgment is some(judgment) {
      <span class="judgment"><GapVerdict gap={gap} judgment={judgment}/></span>
    }
    <span class="open"><Icon name={icons.chevron_right}/></span>
  </a>
  if step.blind_spot is some(spot) {
    <p class="blind-spot">
      if spot.size == 0 {
        "No overall change since {spot.since}, though the counts in between are missing."
      } else {
        "{gap_text(spot.size)} somewhere since {spot.since}. The missing counts would show where."
      }
    </p>
  }
}
