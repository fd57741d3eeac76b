// Small pieces that several screens draw.
import locale
import time { Date }
import ../../share/remainder { Remainder }
import ../../share/wording { percentage_text }
import ../../src/figures { GapFigures }
import ../../src/gap_limits { Judgment, Tolerance, Verdict }
import ../../src/pipeline { Colleague }

pub view RemainderStat(remainder: Remainder, is_complete: Bool, is_reconciled: Bool) {
  <div>
    <dt>"Unexplained"</dt>
    match remainder.known_total(is_complete) {
      none => {
        <dd class="muted">"unknown"</dd>
        <dd>"until every count is in"</dd>
      }
      some(0) => {
        <dd class="success">"0"</dd>
        <dd>"fully reconciled"</dd>
      }
      some(total) => {
        <dd class.danger={not is_reconciled}>
          if not is_complete { <small>"at least "</small> }
          {total.with_commas()}
        </dd>
        <dd>"{remainder.lost.with_commas()} lost, {remainder.extra.with_commas()} extra"</dd>
      }
    }
  </div>
}

// Shows how much of a gap is explained, and how much more is in review.
pub view Meter(gap: GapFigures, verdict: Verdict? = none) {
  <span
    class="meter"
    class.extra={gap.size < 0}
    class.within={verdict is some(:within)}
    aria-hidden="true"
  >
    <span class="explained" style.width="{percent(gap.explained, gap.size.abs())}%"></span>
    <span class="in-review" style.width="{percent(gap.in_review, gap.size.abs())}%"></span>
  </span>
}

pub table verdict_tone(verdict: Verdict) -> Literal {
  :clear  => "success"
  :within => "muted"
  :over   => "danger"
}

// A gap's verdict, with anything that's unexplained as a percentage of its earlier count.
pub view GapVerdict(gap: GapFigures, judgment: Judgment) {
  <span class="verdict {verdict_tone(judgment.verdict)}">
    {judgment.verdict.name}
    if judgment.verdict is not :clear
        and percentage_text(gap.unexplained, judgment.earlier) is some(share) {
      " at {share}"
    }
  </span>
}

// To a tenth of a percent, which is as fine as a bar can be drawn.
pub fn percent(part: Int, whole: Int) -> F64 {
  if whole == 0 { 0.0 } else { (F64(part) / F64(whole) * 1000.0).round() / 10.0 }
}

pub fn tolerance_text(tolerance: Tolerance) -> Text {
  digits = "{tolerance}"
  last = digits.bytes.find_last_where(it => it != '0') else never
  "{digits.first_bytes(if digits[last] == '.' { last } else { last + 1 })}%"
}

expect [tolerance_text(0), tolerance_text(0.05), tolerance_text(1.001), tolerance_text(10)]
  == ["0%", "0.05%", "1.001%", "10%"]

pub fn day_text(day: Date) -> Text {
  "{locale.date(day, :short_weekday)}, {locale.date(day, :month_and_day)}"
}

pub fn marked_name(person: Colleague) -> Text {
  if person.is_disabled { "{person.name} (disabled)" } else { person.name }
}
