// Changes the pipeline at random as days go by, on the server and on a plain model of NOTES.md, and
// compares the stages that each day has. The model calls none of the server's code.
import calls { Seen }
import random
import test_tabs { css }
import time { Date }
import server/scenarios { TestClient, kill, start, wait }
import ./days { NewRoute }
import ./explain
import ./gaps { ShownExplanation }
import ./helpers/accounts { id_of, signed_in }
import ./helpers/actions { enter, propose, sheet_of }
import ./helpers/screens { download_days }
import ./helpers/values { february }
import ./history
import ./inbox
import ./main { play }
import ./overview
import ./period { Period }
import ./pipeline { StageDetails }
import ./tolerances

// Days are numbered from 22 February, so a scene starts on day 7.
const day_count = 12

data Day {
  stages: List<Int> = [],
  counted: List<Int> = [],           // the stages that have counts now
  explained: List<(Int, Int)> = [],  // the steps whose explanations haven't been withdrawn
  withdrawn: Int = 0,
  has_had_count: Bool = false,
  times_restaged: Int = 0,
}

data Model {
  days: List<Day> = List.filled(day_count, Day {}),
  today: Int = 7,
  pipeline: List<Int> = [],
  stage_count: Int = 0,
  set_steps: List<(Int, Int)> = [],  // those that have a tolerance, in the order that they got one
}

// ## The model

// Each is the stage that it starts in, and the one that it ends in.
fn steps_of(stages: [Int]) -> List<(Int, Int)> {
  List.filled_by(max(0, 2 * stages.size - 1), i => (stages[i / 2], stages[(i + 1) / 2]))
}

fn Day.can_take(self, stages: [Int]) -> Bool {
  @counted.all(stage => stages.has(stage)) and @explained.all(step => steps_of(stages).has(step))
}

// The CSV has a row for each step, and one for each run of stages without counts between two with.
fn Day.row_count(self) -> Int {
  counted_at = List.filled_by(@stages.size, i => i).filter(i => @counted.has(@stages[i]))
  steps_of(@stages).size + counted_at.count(i => i > counted_at[0] and not counted_at.has(i - 1))
}

fn Model.ever_had_count_by(self, at: Int) -> Bool { @days[..at + 1].any(day => day.has_had_count) }

fn Model.change_pipeline(edit self, stages: List<Int>) {
  if stages == @pipeline { return }
  @pipeline = stages
  for at in 0..day_count {
    day = copy @days[at]
    is_kept = (at < @today and @ever_had_count_by(at)) or not day.counted.is_empty()
    if is_kept or day.stages == stages or not day.can_take(stages) { continue }
    @days[at].stages = stages
    if day.has_had_count { @days[at].times_restaged += 1 }
  }
}

// The newest comes first.
fn Model.days_due(self) -> List<Int> {
  List.filled_by(@today + 1, age => @today - age).filter(at => {
    @days[..at + 1].any(day => not day.counted.is_empty())
      and not @days[at].stages.is_empty()
      and (at < @today or @days[at].has_had_count)
  })
}

// ## Moves, which are each made on the server and on the model
// The admin is on every team.

fn date_of(at: Int) -> Date { february(22).plus_days(at) else never }

fn Model.add_stage(edit self, admin: TestClient) {
  @stage_count += 1
  details = StageDetails {
    name: "S{@stage_count}",
    team: "Ops",
    member_ids: [id_of(admin, "admin")],
  }

  admin.send(Server.pipeline.add_stage(details))
  @change_pipeline(@pipeline + [@stage_count])
}

fn Model.move_to_end(edit self, admin: TestClient, stage: Int) {
  if not @pipeline.has(stage) { return }
  admin.send(Server.pipeline.move_stage(stage, none))
  @change_pipeline(@pipeline.filter(it => it != stage) + [stage])
}

fn Model.retire_or_restore(edit self, admin: TestClient, stage: Int) {
  is_retiring = @pipeline.has(stage)
  admin.send(Server.pipeline.set_retired(stage, is_retiring))
  @change_pipeline(
    if is_retiring { @pipeline.filter(it => it != stage) } else { @pipeline + [stage] }
  )
}

fn Model.count(edit self, admin: TestClient, at: Int, stage: Int) {
  if not @days[at].stages.has(stage) {
    expect enter(admin, stage, 100, 90, day: date_of(at)) fails e and e.kind is :invalid
    return
  }

  enter(admin, stage, 100, 90, day: date_of(at))
  if not @days[at].counted.has(stage) { @days[at].counted.push(stage) }
  @days[at].has_had_count = true
}

fn Model.clear_counts(edit self, admin: TestClient, at: Int) {
  for stage in @days[at].counted { enter(admin, stage, none, none, day: date_of(at)) }
  @days[at].counted.clear()
}

// Every gap that's known has a size of 10, so there's always something to claim.
fn Model.explain_each_gap(edit self, admin: TestClient, at: Int) {
  day = copy @days[at]
  for (from, to) in steps_of(day.stages) {
    if not day.counted.has(from) or not day.counted.has(to) { continue }
    _ = propose(admin, "{from}-{to}", 1, day: date_of(at))
    @days[at].explained.push((from, to))
  }
}

fn Model.withdraw_all(edit self, admin: TestClient, at: Int) {
  for one in explanations_on(admin, at).filter(it => it.may_reword) {
    admin.send(Server.explain.withdraw(Seen.of(one.version)))
  }

  @days[at].withdrawn += @days[at].explained.size
  @days[at].explained.clear()
}

fn explanations_on(admin: TestClient, at: Int) -> List<ShownExplanation> {
  admin.send(Server.inbox.of_period(Period { length: 1, until: date_of(at) }))
}

fn Model.restage(edit self, admin: TestClient, at: Int) {
  route = NewRoute { day: date_of(at), route: @pipeline.map(it => "S{it}").join(" → ") }
  restaging = Server.days.use_current_pipeline(Seen.of(route))
  day = copy @days[at]
  if day.stages == @pipeline and not day.has_had_count and day.times_restaged == 0 {
    expect admin.send(restaging) fails e and e.kind is :not_found
    return
  }

  if @pipeline.is_empty() or not day.can_take(@pipeline) {
    expect admin.send(restaging) fails e and e.kind is :invalid
    return
  }

  admin.send(restaging)
  if day.stages != @pipeline { @days[at].times_restaged += 1 }
  @days[at].stages = @pipeline
}

fn Model.set_tolerance(edit self, admin: TestClient, step: (Int, Int)) {
  setting = Server.tolerances.set("{step.0}-{step.1}", 1, date_of(0))
  if not steps_of(@pipeline).has(step) and not @set_steps.has(step) {
    expect admin.send(setting) fails e and e.kind is :invalid
    return
  }

  admin.send(setting)
  if not @set_steps.has(step) { @set_steps.push(step) }
}

fn Model.make_random_move(
  edit self,
  admin: TestClient,
  edit rng: random.Rng,
  may_wait: Bool = true,
) {
  stage = 1 + rng.below(@stage_count)

  // Most moves are on the latest days, so that the first day ever counted moves back gradually.
  at = @today - rng.below(1 + rng.below(@today + 1))
  match rng.below(19) {
    0 if @stage_count < 4 => @add_stage(admin)
    0 | 1 => @move_to_end(admin, stage)
    2..=4 => @retire_or_restore(admin, stage)
    5..=8 => @count(admin, at, stage)
    9 | 10 => @clear_counts(admin, at)
    11..=13 => @restage(admin, at)
    14 | 15 => @explain_each_gap(admin, at)
    16 | 17 => @withdraw_all(admin, at)
    _ if may_wait and @today + 1 < day_count and rng.below(3) > 0 => {
      wait(24h)
      @today += 1
    }
    else => {
      kill()
      start([])
    }
  }
}

// ## The tests

fn Model.expect_same_days(self, admin: TestClient) {
  for at, day in @days[..@today + 1] {
    shown = admin.send(Server.days.report(date_of(at)))
    expect (at, shown.stages.map(it => it.id)) == (at, day.stages)
    expect shown.missing_counts == 2 * (day.stages.size - day.counted.size)
    expect (shown.new_route is none) == (day.stages == @pipeline)
    lines = admin.send(Server.history.of_day(date_of(at)))
    expect lines.count(it => it.what == "changed the day's stages") == day.times_restaged
    expect explanations_on(admin, at).map(it => it.status is :withdrawn)
      == List.filled(day.withdrawn, true) + List.filled(day.explained.size, false)
  }

  period = Period { length: day_count }
  expect admin.send(Server.overview.of_period(period)).days.map(it => (it.day, it.steps.size))
    == @days_due().map(at => (date_of(at), 2 * @days[at].stages.size - 1))
  rows = sheet_of(admin, period).lines()
  expect rows.filter(it => it.contains("Inside")).map(it => it.split(',').list()[..2].join(" "))
    == @days_due()
      .reversed()
      .flat_map(at => @days[at].stages.map(stage => "{date_of(at)} Inside S{stage}"))
}

fn Model.expect_same_steps(self, admin: TestClient) {
  current = steps_of(@pipeline)
  listed = current + @set_steps.filter(step => not current.has(step))
  expect admin.send(Server.tolerances.list()).steps.map(it => (it.id, it.has_left))
    == listed.map(step => ("{step.0}-{step.1}", not current.has(step)))
}

test "each day has the stages that a plain model gives it" with scenarios {
  set_time_limit(2m)
  var rng = random.new(each(1..=16))
  play(() => {
    admin = signed_in("admin")
    var model = Model {}
    for _ in 0..2 { model.add_stage(admin) }
    for _ in 0..80 {
      model.make_random_move(admin, edit rng)
      model.expect_same_days(admin)
    }
  })
}

test "the steps that can be given a tolerance are those that the model has" with scenarios {
  var rng = random.new(each(1..=4))
  play(() => {
    admin = signed_in("admin")
    var model = Model {}
    for _ in 0..2 { model.add_stage(admin) }
    for _ in 0..80 {
      model.make_random_move(admin, edit rng)
      model.set_tolerance(admin, (1 + rng.below(4), 1 + rng.below(4)))
      model.expect_same_steps(admin)
    }
  })
}

// The tab goes offline once it has the overview, and the log moves on before the download. Days
// pass only between tabs, since waiting with one open is slow.
test "a download has the days that were on the screen, whatever has happened since"
    with scenarios, test_tabs {
  set_time_limit(2m)
  var rng = random.new(each(1..=8))
  play(() => {
    admin = signed_in("admin")
    var model = Model {}, downloads = 0
    for _ in 0..2 { model.add_stage(admin) }
    for _ in 0..16 {
      for _ in 0..5 { model.make_random_move(admin, edit rng) }
      until = if rng.below(2) == 0 { "" } else { "&until={date_of(rng.below(day_count))}" }
      tab = admin.open_tab("/?length={1 + rng.below(7)}{until}")
      shown = List.filled_by(model.today + 1, at => at).filter(at => {
        tab.count(css(".day-grid a[href='/days/{date_of(at)}']")) > 0
      })

      tab.set_network(:offline)
      for _ in 0..3 { model.make_random_move(admin, edit rng, may_wait: false) }
      if not shown.is_empty() {
        downloads += 1
        expect download_days(tab)
          == shown.flat_map(at => List.filled(model.days[at].row_count(), "{date_of(at)}"))
      }

      tab.set_network(:ok)
      tab.close()
    }

    expect downloads > 0
  })
}
