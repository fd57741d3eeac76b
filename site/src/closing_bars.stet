// Whether days are closed, with a lead's buttons for closing and reopening them.
import calls { Seen }
import icons { Icon }
import locale
import widgets/dialog { Dialog }
import ../../src/closing { DayVersion, ShownClosing, Standing }
import ../../src/overview { DaySummary }
import ./parts { day_text }

fn is_ready(standing: Standing) -> Bool {
  standing.closing is none and standing.obstacles.is_empty()
}

pub view DayClosing(standing: Standing, may_close: Bool) {
  live versions: List<DayVersion> = [standing.version]
  live decision = calls.deciding_on(@versions)

  <div class="closing">
    if standing.closing is some(closed) {
      <ClosedDay closed={closed} version={standing.version} may_reopen={may_close}/>
    } else if is_ready(standing) {
      <p>"This day is reconciled, and ready to close."</p>
      if may_close {
        <button class="primary small" on.click={await Server.closing.close(@decision.seen)}>
          "Close the day"
        </button>
      }
    } else {
      <p class="muted">"This day can't be closed yet. {standing.obstacles.join(" ")}"</p>
    }
  </div>
}

view ClosedDay(closed: ShownClosing, version: DayVersion, may_reopen: Bool) {
  live decision = calls.deciding_on(version)
  var is_reopening = false

  <p><Icon name={icons.lock}/>"Closed by {closed.who} on {locale.date_time(closed.at)}."</p>
  if may_reopen {
    <button class="small" on.click={@is_reopening = true}>"Reopen the day"</button>
    if @is_reopening {
      <ReopenDialog seen={@decision.seen} on.close={@is_reopening = false}/>
    }
  }
}

view ReopenDialog(seen: Seen<DayVersion>, on.close) {
  <Dialog aria-label="Reopen this day" on.close={on.close()}>
    <form
      on.submit={
        await Server.closing.reopen(seen, form)
        await on.close()
      }
    >
      <hgroup>
        <h2>"Reopen this day"</h2>
        <p>"It can then change again, and follows the tolerances as they're set now."</p>
      </hgroup>
      <div><label>"Why?" <textarea name="reason" required autofocus></textarea></label></div>
      <footer>
        <button class="primary">"Reopen it"</button>
        <button type="button" on.click={on.close()}>"Cancel"</button>
      </footer>
    </form>
  </Dialog>
}

pub view PeriodClosing(days: List<DaySummary>, may_close: Bool) {
  live closed = days.count(it => it.standing.closing is not none)
  live ready = days.filter(it => is_ready(it.standing)).map(it => it.standing.version)
  live decision = calls.deciding_on(@ready)

  fn close_all() {
    if await dialog.confirm(
      "Close {@ready.size.with_noun("day", "days")}?",
      detail: "{@ready.reversed().map(it => day_text(it.day)).join("; ")}. Nothing in a closed day can change until it's reopened.",
      accept: "Close",
    ) {
      await Server.closing.close(@decision.seen)
    }
  }

  <div class="closing">
    <p>
      <Icon name={icons.lock}/>
      "{@closed} of {days.size.with_noun("day", "days")} closed, and {@ready.size} ready to close."
    </p>
    if may_close and not @ready.is_empty() {
      <button class="primary small" on.click={await close_all()}>
        "Close {@ready.size.with_noun("ready day", "ready days")}"
      </button>
    }
  </div>
}
