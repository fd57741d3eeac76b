// An explanation, with whatever this person may do to it.
import calls
import widgets/dialog
import widgets/relative_time { RelativeTime }
import ../../share/wording { events_text }
import ../../src/explain
import ../../src/explanation { Status }
import ../../src/gaps { ShownExplanation }
import ../../src/review
import ./explanation_forms { RejectionForm, RevisionForm }
import ./reviewing { reviewing }

pub table status_label(status: Status) -> Str {
  :waiting   => "In review"
  :reopened  => "Reopened"
  :accepted  => "Accepted"
  :rejected  => "Rejected"
  :withdrawn => "Withdrawn"
}

table status_tone(status: Status) -> Literal {
  :waiting or :reopened => "warning"
  :accepted             => "success"
  :rejected             => "danger"
  :withdrawn            => "muted"
}

pub view StatusBadge(status: Status) {
  <span class="badge {status_tone(status)}">{status_label(status)}</span>
}

// Any children go before its heading.
pub view ExplanationCard(one: ShownExplanation, reviews: reviewing, children: view()) {
  live decision = calls.deciding_on(one.version)
  live summary = events_text(one.details.amount, one.direction)

  // A batch that's on its way can't be called back, so it's too late to begin a rejection.
  live is_in_batch =
    Server.review.accept_batch.pending.any(it => it.args.seen.value.has(one.version))
  live is_rejecting = reviews.is_rejecting(one.id)
  var is_revising = false

  // A card can go with its form still open, as when it leaves the queue.
  task end_rejection_with_card {
    run while @is_rejecting

    id = copy one.id

    // allow(stops-itself): this runs only once the task has been stopped.
    on_exit(() => reviews.stop_rejecting(id))
    await until false
  }

  fn withdraw() {
    if await dialog.confirm("Withdraw your explanation of {@summary}?", accept: "Withdraw") {
      await Server.explain.withdraw(@decision.seen)
    }
  }

  <article class="explanation" class.withdrawn={one.status is :withdrawn} tabindex="-1">
    <header>
      children()
      <h3>"{@summary}: {one.details.reason.label}"</h3>
      <StatusBadge status={one.status}/>
    </header>
    <p class="note">{one.details.note}</p>
    <Byline one={one}/>
    if one.misfit is some(why) {
      <p class="alert warning">"This can't be accepted as it stands. {why}"</p>
    }
    if @is_revising and one.may_reword {
      <RevisionForm key={one.id} one={one} on.close={@is_revising = false}/>
    } else if @is_rejecting and one.may_decide {
      <RejectionForm
        key={one.id}
        id={one.id}
        seen={@decision.seen}
        on.close={reviews.stop_rejecting(one.id)}
      />
    } else if one.may_decide or one.may_reopen or one.may_reword {
      <div class="row actions">
        if one.may_decide {
          <button
            class="primary small"
            aria-label="Accept {@summary}"
            disabled={not reviews.can_accept(one)}
            on.click={await Server.review.accept(@decision.seen)}
          >
            "Accept"
          </button>
          <button
            class="small"
            aria-label="Reject {@summary}"
            disabled={@is_in_batch}
            on.click={reviews.start_rejecting(one.id)}
          >
            "Reject"
          </button>
        }
        if one.may_reopen {
          <button
            class="small"
            aria-label="Reopen {@summary}"
            on.click={await Server.review.reopen(@decision.seen)}
          >
            "Reopen"
          </button>
        }
        if one.may_reword {
          <button class="small" aria-label="Revise {@summary}" on.click={@is_revising = true}>
            "Revise"
          </button>
          <button class="ghost small" aria-label="Withdraw {@summary}" on.click={await withdraw()}>
            "Withdraw"
          </button>
        }
      </div>
    }
  </article>
}

view Byline(one: ShownExplanation) {
  <p class="byline">
    "By {one.author}"
    if one.status is :waiting { ", " } else { ". {status_label(one.status)} by {one.changed_by} " }
    <RelativeTime at={one.changed_at} is_past/>
  </p>
  if not one.comment.is_empty() { <p class="comment">{one.comment}</p> }
}
