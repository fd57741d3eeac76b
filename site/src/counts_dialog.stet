// The form in which a team enters a day's counts. It shows what saving them would do.
import calls
import editing { Draft }
import locale
import time { Date }
import widgets/dialog { Dialog }
import ../../share/wording { gap_text }
import ../../src/counts { GapChange }
import ../../src/tally { Counts }
import ./layout { Field }

pub view CountsDialog(day: Date, stage_id: Int, stage_name: Str, counts: Counts, on.close) {
  var draft = Draft.of(counts)
  live preview = Server.counts.preview(day, stage_id, @draft.value() else counts)
  live changes = calls.keep_previous(@preview)

  <Dialog class="counts" aria-label="Counts" on.close={on.close()}>
    <form
      edits={edit @draft}
      key={(day, stage_id)}
      on.submit={
        await Server.counts.save(day, stage_id, form)
        await on.close()
      }
    >
      <hgroup><h2>"{stage_name}'s counts"</h2><p>{locale.date(day, :full)}</p></hgroup>
      <div class="pair">
        <Field
          label="Received"
          inputmode="numeric"
          autocomplete="off"
          value={edit @draft.received}
          autofocus
        />
        <Field label="Sent" inputmode="numeric" autocomplete="off" value={edit @draft.sent}/>
      </div>
      <small class="muted">"Leave a count blank if you don't have it. A blank isn't a zero."</small>
      <Changes changes={@changes.value else []}/>
      <footer>
        <button class="primary">"Save"</button>
        <button type="button" on.click={on.close()}>"Cancel"</button>
      </footer>
    </form>
  </Dialog>
}

view Changes(changes: List<GapChange>) {
  live reopened = changes.sum(change => change.reopened)

  if not changes.is_empty() {
    <ul class="gap-changes" aria-label="Gaps that change">
      for change in changes {
        <li>
          <span>{change.title}</span>
          <span>
            <span class="muted">"{gap_text(change.was)} → "</span>
            <strong>{gap_text(change.now)}</strong>
          </span>
        </li>
      }
    </ul>
  }
  if @reopened > 0 {
    <p class="alert warning" role="status">
      "Saving reopens {@reopened.with_noun("accepted explanation", "accepted explanations")}."
    </p>
  }
}
