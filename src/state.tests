// These tests break each rule in `State.rules` on purpose. The mutations never do, so nothing else
// would notice if a rule were weakened or removed.

// Ann's team runs Arrival, and Bo's runs Billing.
fn sample_state() -> State {
  var sample = State { pipeline: [1, 2] }
  sample.stages.insert(1, Stage { name: "Arrival", team: "Edge", member_ids: ["ann"] })
  sample.stages.insert(2, Stage { name: "Billing", team: "Finance", member_ids: ["bo"] })
  sample
}

// Returns whether the rules let this person make the edit.
fn is_allowed(user_id: Str, role: Role, make_edit: fn(edit State)) -> Bool {
  before = sample_state()
  var after = copy before, tx = saved_state.fake_tx(user_id, Moment.epoch(), role.rank())
  make_edit(edit after)
  saved_state.run_rules(before, after, edit tx)
  tx.broken_rule is none
}

test "only a lead or an admin can set someone else's name" {
  expect is_allowed("ann", :engineer, current => current.names.put("ann", "Ann"))
  expect not is_allowed("bo", :engineer, current => current.names.put("ann", "Ann"))
  expect is_allowed("bo", :lead, current => current.names.put("ann", "Ann"))
}

test "only an admin can change the pipeline or its teams" {
  role = each(Role.engineer, Role.lead, Role.admin)
  taken_over = Stage { name: "Arrival", team: "Edge", member_ids: ["bo"] }
  expect is_allowed("bo", role, current => current.stages.put(1, taken_over)) == (role is :admin)
  expect is_allowed("bo", role, current => current.pipeline.reverse()) == (role is :admin)
}
