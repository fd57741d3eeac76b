// Nothing is ever removed from the log, so nobody may add to it without end.
import calls { Edit, Seen }
import time { Date }
import server/scenarios { kill, start, wait }
import ./explain
import ./explanation { Details }
import ./gaps { GapVersion, Version }
import ./helpers/actions {
  accept, accept_together, close_days, enter, gap_at, in_review, propose, reopen_day,
}
import ./helpers/exchange { Exchange, arrival, billing, enter_usual_counts, set_up }
import ./helpers/values { duplicates, sunday }
import ./main { play }
import ./review

with scenarios

// NOTES.md allows 2,000 changes a day. This note is 8,000 bytes, so a change with it counts as 9.
const longest = Details { ..duplicates(1), note: "😀".repeat(2_000) }

// It's before every day that `new_days` fills.
const ready_day = Date { year: 2020, month: 1, day: 1 }

// Each is something that one person can go on doing alone, and how often they may in a day.
table Habit    | allowed: Int {
  recount      | 2_000
  new_days     | 2_000
  propose      | 223
  revise       | 223
  change_minds | 223
  close        | 400
}

// Ann does it, except that it takes Lena to accept and reopen her explanation, or to close a day.
fn repeat(us: Exchange, habit: Habit, first: Version, done: Int) {
  seen = Seen.of(Version { ..first, revision: first.revision + done })
  match habit {
    :recount => enter(us.ann, arrival, done, 0, day: sunday.plus_days(-1) else never)
    :new_days => enter(us.ann, arrival, 1, 0, day: sunday.plus_days(-1 - done) else never)
    :propose => {
      gap = GapVersion { day: sunday, step_id: "2-2", size: 2_200 }
      us.ann.send(Server.explain.propose(Seen.of(gap), longest))
    }
    :revise => _ = us.ann.send(Server.explain.revise(seen, Edit.of(longest, longest)))
    :change_minds if done % 2 == 0 => us.lena.send(Server.review.accept(seen))
    :change_minds => us.lena.send(Server.review.reopen(seen))
    :close if done % 2 == 0 => close_days(us.lena, [ready_day])
    :close => reopen_day(us.lena, day: ready_day, reason: longest.note)
  }
}

test "whatever someone keeps doing is refused at their allowance, for them alone, until midnight" {
  set_time_limit(2m)
  play(() => {
    us = set_up()
    enter_usual_counts(us)
    for i, engineer in [us.ann, us.bo, us.cy] { enter(engineer, i + 1, 5, 5, day: ready_day) }
    gap = Seen.of(gap_at(us.ann, "1-1").version)
    us.ann.send(Server.explain.propose(gap, longest))
    first = gap_at(us.ann, "1-1").explanations[0].version

    // It's now 09:00 on a day when nobody has done anything.
    wait(24h)
    habit = each(Habit.all)
    for done in 0..habit.allowed { repeat(us, habit, first, done) }
    expect repeat(us, habit, first, habit.allowed) fails e and e.message.contains("in one day")

    enter(us.cy, billing, 7_000, 6_400)
    accept(us.admin, propose(us.bo, "3-3", 600))

    kill()
    start([])
    wait(14h)
    expect repeat(us, habit, first, habit.allowed) fails e and e.message.contains("in one day")
    wait(1h)
    repeat(us, habit, first, habit.allowed)
  })
}

test "a batch counts as its explanations would, and goes over the allowance if it's begun within it" {
  set_time_limit(2m)
  play(() => {
    us = set_up()
    enter_usual_counts(us)
    gap = Seen.of(gap_at(us.ann, "1-1").version)
    for author in [us.ann, us.bo] {
      for _ in 0..115 { author.send(Server.explain.propose(gap, longest)) }
    }

    // 222 of them use 1,998.
    queue = in_review(us.lena)
    accept_together(us.lena, queue[..200])
    accept_together(us.lena, queue[200..222])
    accept_together(us.lena, queue[222..228])
    expect accept_together(us.lena, queue[228..]) fails e and e.message.contains("in one day")
    expect in_review(us.lena) == queue[228..]
  })
}
