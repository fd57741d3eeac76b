// Ticking explanations in the review queue, and accepting them together.
import calls { Seen }
import widgets/toasts
import ../../share/batches { largest_batch }
import ../../share/wording { events_text }
import ../../src/gaps { ShownExplanation, Version }
import ../../src/inbox { Item }
import ../../src/review
import ./parts { day_text }
import ./reviewing { reviewing }

// A tick is on the version that the person saw, so it doesn't pass to a later one.
pub helper ticks_in(queue: List<Item>, reviews: reviewing) {
  var chosen = List<Version>()

  // Both are in the queue's order.
  pub live offered =
    queue.filter(it => reviews.can_accept(it.explanation)).map(it => it.explanation.version)

  pub live ticked = @offered.filter(it => @chosen.has(it))

  // Otherwise a tick would come back if its gap went back to the size that it had.
  task forget_outdated {
    restart on @offered

    @chosen = @ticked
  }

  pub fn set(version: Version, is_ticked: Bool) {
    @chosen.retain(it => it != version)
    if is_ticked { @chosen.push(version) }
  }

  pub fn select_all() { @chosen = @offered[..min(@offered.size, largest_batch)] }

  pub fn select_none() { @chosen = [] }
}

pub view TickBox(ticks: ticks_in, reviews: reviewing, one: ShownExplanation) {
  live is_ticked = ticks.ticked.has(one.version)
  live summary = events_text(one.details.amount, one.direction)

  // It isn't stored, since after a reload it could be put back on an explanation that has changed.
  if reviews.can_accept(one) {
    <input
      type="checkbox"
      aria-label="Select {@summary}, {one.step_title}, {day_text(one.version.day)}"
      data-never-store=""
      checked={@is_ticked}
      disabled={not @is_ticked and ticks.ticked.size >= largest_batch}
      on.change={ticks.set(one.version, checked)}
    />
  }
}

pub view BatchButtons(ticks: ticks_in) {
  fn accept_ticked() {
    batch = copy ticks.ticked

    // allow(unchecked-edit): a refresh can only take a tick away, so each is as it was when ticked.
    await Server.review.accept_batch(Seen.of(batch))
    toasts.show("Accepted {batch.size.with_noun("explanation", "explanations")}.", kind: :success)
  }

  if not ticks.offered.is_empty() {
    <div class="row batch">
      <button class="small" on.click={ticks.select_all()}>"Select all"</button>
      <button class="small" on.click={ticks.select_none()}>"Select none"</button>
      <button
        class="primary small end"
        disabled={ticks.ticked.is_empty()}
        on.click={await accept_ticked()}
      >
        "Accept {ticks.ticked.size} selected"
      </button>
    </div>
  }
}
