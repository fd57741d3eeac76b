// Whether a card can be accepted. Its Accept button, its tick box and a batch all ask this.
import ../../src/gaps { ShownExplanation }

// Each screen that has cards makes one.
pub helper reviewing() {
  // The ids of the explanations whose rejection forms are open.
  var being_rejected = Set<Text>()

  pub fn is_rejecting(id: Str) -> Bool { @being_rejected.has(id) }
  pub fn start_rejecting(id: Str) { @being_rejected.add(id) }
  pub fn stop_rejecting(id: Str) { _ = @being_rejected.swap_remove(id) }

  pub fn can_accept(one: ShownExplanation) -> Bool {
    one.may_decide and one.misfit is none and not is_rejecting(one.id)
  }
}
