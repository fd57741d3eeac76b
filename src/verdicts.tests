// What the screens make of a gap, once its step has a tolerance.
import test_tabs { BrowserTab, css }
import server/scenarios { TestClient }
import ./helpers/actions { accept, enter, gap_at, propose }
import ./helpers/exchange { arrival, billing }
import ./helpers/screens { drawer, gap_sizes, stats, sunday_path, total_at, verdicts }
import ./helpers/settled_day {
  enter_settled_day, filtering, set_handover_tolerances, set_up_with_filtering, settled_sunday,
}
import ./helpers/values { february, sunday, today }
import ./main { play }
import ./pipeline
import ./tolerances

with scenarios, test_tabs

test "a tolerance turns a handover from over to within, and explains none of it" {
  play(() => {
    us = set_up_with_filtering()
    enter_settled_day(us)
    tab = us.bo.open_tab(sunday_path)
    expect verdicts(tab) == ["clear", "over at 0.050%", "clear", "over at 0.050%", "clear"]
    expect drawer(us.bo, "1-2") == ["0%", "0", "over at 0.050%"]

    set_handover_tolerances(us.admin)
    tab.reload()
    expect verdicts(tab) == ["clear", "within at 0.050%", "clear", "within at 0.050%", "clear"]
    expect drawer(us.bo, "1-2") == ["0.05%", "450", "within at 0.050%"]
    expect drawer(us.bo, "2-3") == ["0.05%", "400", "within at 0.050%"]
    expect drawer(us.bo, "1-1") == ["0%", "0", "clear"]
    expect gap_sizes(tab)
      == ["100,000 lost", "450 lost", "99,550 lost", "400 extra", "counts agree"]
    expect stats(tab) == ["1,000,000", "800,400", "199,600 lost", "850"]
  })
}

test "only an accepted explanation brings a gap within, and an unknown gap has no verdict" {
  play(() => {
    us = settled_sunday()
    enter(us.cy, billing, 800_401, 800_401)
    expect drawer(us.bo, "2-3") == ["0.05%", "400", "over at 0.051%"]
    seen = propose(us.bo, "2-3", 1)
    expect drawer(us.bo, "2-3")[2] == "over at 0.051%"
    accept(us.lena, seen)
    expect drawer(us.bo, "2-3")[2] == "within at 0.050%"

    enter(us.cy, billing, none, 800_401)
    tab = us.bo.open_tab(sunday_path)
    expect verdicts(tab) == ["clear", "within at 0.050%", "clear"]
    expect tab.texts(css(".blind-spot"))[0].starts_with("401 extra somewhere since Filtering sent")
    expect drawer(us.bo, "2-3") == ["0.05%"] and drawer(us.bo, "3-3") == ["0%"]
  })
}

test "what's unexplained is red only while a gap is over or a count is missing" {
  play(() => {
    us = settled_sunday()
    enter_settled_day(us, day: february(27))
    expect total_at(us.bo, sunday_path) == ("850", false)
    expect total_at(us.bo, "/") == ("1,700", false)

    enter(us.cy, billing, 800_401, 800_401)
    expect total_at(us.bo, sunday_path) == ("851", true)
    expect total_at(us.bo, "/") == ("1,701", true)
    expect total_at(us.bo, "/?until=2027-02-27") == ("850", false)

    enter(us.cy, billing, 800_400, none)
    expect total_at(us.bo, sunday_path) == ("at least 850", true)
    expect total_at(us.bo, "/") == ("at least 1,700", true)
  })
}

test "the largest count has an exact limit, and a count of 0 has no percentage" {
  play(() => {
    us = set_up_with_filtering()
    us.admin.send(Server.tolerances.set("1-1", 10, february(1)))
    enter(us.ann, arrival, 999_999_999_999_999, 900_000_000_000_000)
    expect drawer(us.bo, "1-1") == ["10%", "99,999,999,999,999", "within at 10.000%"]
    enter(us.ann, arrival, 999_999_999_999_999, 899_999_999_999_999)
    expect drawer(us.bo, "1-1") == ["10%", "99,999,999,999,999", "over at 10.001%"]
    enter(us.ann, arrival, 0, 5)
    expect drawer(us.bo, "1-1") == ["10%", "0", "over"]
    enter(us.ann, arrival, 1, 999_999_999_999_999)
    expect drawer(us.bo, "1-1") == ["10%", "0", "over at 99,999,999,999,999,800.000%"]
  })
}

fn first_handover_limits(viewer: TestClient) -> List<Int?> {
  [25, 26, 27, 28].map(day => gap_at(viewer, "1-2", day: february(day)).step.judgment?.limit)
}

test "each day uses the latest setting that has started, which outlasts changes to the pipeline" {
  play(() => {
    us = set_up_with_filtering()
    for day in 25..=28 { enter_settled_day(us, day: february(day)) }
    us.admin.send(Server.tolerances.set("1-2", 0.05, february(26)))
    us.admin.send(Server.tolerances.set("1-2", 0.01, sunday))
    expect first_handover_limits(us.bo) == [0, 450, 450, 90]
    us.admin.send(Server.tolerances.set("1-2", 0.1, february(27)))
    expect first_handover_limits(us.bo) == [0, 450, 900, 900]
    expect us.bo.open_tab("/pipeline").texts(css(".settings tbody tr > :nth-child(2)"))
      == ["0.1%", "0.01%", "0.05%"]

    us.admin.send(Server.pipeline.set_retired(filtering, true))
    expect first_handover_limits(us.bo) == [0, 450, 900, 900]
    expect drawer(us.bo, "1-3", day: today) == ["0%"]

    us.admin.send(Server.pipeline.set_retired(filtering, false))
    us.admin.send(Server.pipeline.move_stage(filtering, arrival))
    expect drawer(us.bo, "2-1", day: today) == ["0%"]
    us.admin.send(Server.pipeline.move_stage(filtering, billing))
    expect drawer(us.bo, "1-2", day: today) == ["0.1%"]
  })
}
