// The forms for writing an explanation, revising it, and rejecting it. Each keeps its draft, since
// the drawer that they're in has to be closed to see the rest of the day.
import calls { Seen }
import drafts
import editing { Draft }
import ../../share/reasons { Reason }
import ../../src/explain
import ../../src/explanation { Amount, Details, Note }
import ../../src/figures { GapFigures }
import ../../src/gaps { GapVersion, ShownExplanation, Version }
import ../../src/review
import ./layout { Field }

pub view NewExplanationForm(version: GapVersion, gap: GapFigures) {
  live decision = calls.deciding_on(version)
  live unclaimed = Amount.of(gap.unexplained.abs() - gap.in_review)
  var draft = Draft<Details>.blank()

  <form
    class="new-explanation"
    edits={edit @draft}
    key={(version.day, version.step_id)}
    on.submit={
      await Server.explain.propose(@decision.seen, form)
      form.reset()
    }
  >
    <h3>"Explain part of this gap"</h3>
    <DetailFields details={edit @draft} is_loss={gap.size > 0}/>
    <drafts.Autosave name="explanation"/>
    <div class="row">
      <button class="primary">"Send for review"</button>
      if @unclaimed is some(amount) {
        <button type="button" class="ghost" on.click={@draft.amount.set(amount)}>
          "Fill in the unclaimed {amount.with_commas()}"
        </button>
      }
    </div>
  </form>
}

pub view RevisionForm(one: ShownExplanation, on.close) {
  live decision = calls.deciding_on(one.version)
  var draft = Draft.of(one.details)

  <form
    class="revision"
    edits={edit @draft}
    key={one.id}
    on.submit={
      await Server.explain.revise(@decision.seen, form)
      await on.close()
    }
  >
    <DetailFields details={edit @draft} is_loss={(one.version.gap else 0) >= 0}/>
    <drafts.Autosave name="revision of {one.id}"/>
    <div class="row">
      <button class="primary small">"Send again"</button>
      <button
        type="button"
        class="small"
        on.click={
          form.reset()
          on.close()
        }
      >
        "Cancel"
      </button>
    </div>
  </form>
}

view DetailFields(edit details: Draft<Details>, is_loss: Bool) {
  <div class="pair">
    <Field
      label={if is_loss { "Events lost" } else { "Extra events" }}
      inputmode="numeric"
      autocomplete="off"
      value={edit @details.amount}
      required
    />
    <div>
      <label>
        "Reason"
        <select value={edit @details.reason} required>
          <option value="" disabled>"Choose one"</option>
          for reason in Reason.all { <option value={reason.name}>{reason.label}</option> }
        </select>
      </label>
    </div>
  </div>
  <div>
    <label>
      "Evidence"
      <textarea
        value={edit @details.note}
        placeholder="What happened, and where can a lead check it?"
        required
      ></textarea>
    </label>
  </div>
}

pub view RejectionForm(id: Str, seen: Seen<Version>, on.close) {
  var draft = Draft<Note>.blank()

  <form
    edits={edit @draft}
    key={id}
    on.submit={
      await Server.review.reject(seen, form)
      await on.close()
    }
  >
    <div>
      <label>"Why not?" <textarea value={edit @draft} required autofocus></textarea></label>
    </div>
    <drafts.Autosave name="rejection of {id}"/>
    <div class="row">
      <button class="danger small">"Reject it"</button>
      <button
        type="button"
        class="small"
        on.click={
          form.reset()
          on.close()
        }
      >
        "Cancel"
      </button>
    </div>
  </form>
}
