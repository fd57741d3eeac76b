import ../share/wording { percentage_text }
import ./helpers/values { february }
import ./tally { between, inside }

fn judged(unexplained: Int, earlier: Count, tolerance: Tolerance) -> (Int, Verdict, Text?) {
  judgment = judge(unexplained, earlier, tolerance)
  (judgment.limit, judgment.verdict, percentage_text(unexplained, earlier))
}

test "a gap is within up to its limit, whether it's lost or extra" {
  sign = each(1, -1)
  expect judged(0, 900_000, 0.05) == (450, :clear, "0.000%")
  expect judged(sign * 450, 900_000, 0.05) == (450, :within, "0.050%")
  expect judged(sign * 451, 900_000, 0.05) == (450, :over, "0.051%")
  expect judged(sign, 900_000, 0) == (0, :over, "0.001%")
  expect judged(sign, 1_999, 0.05) == (0, :over, "0.051%")
}

test "the largest counts and the smallest are judged exactly" {
  largest = 999_999_999_999_999
  expect judged(99_999_999_999_999, largest, 10) == (99_999_999_999_999, :within, "10.000%")
  expect judged(100_000_000_000_000, largest, 10) == (99_999_999_999_999, :over, "10.001%")
  expect judged(1 - largest, 1, 10) == (0, :over, "99,999,999,999,999,800.000%")
  expect judged(-5, 0, 10) == (0, :over, none)
  expect judged(0, 0, 10) == (0, :clear, none)
}

test "the percentage that's shown is above the tolerance just when the gap is over" (
  earlier: Count,
  tolerance: Tolerance,
) {
  unexplained = judge(0, earlier, tolerance).limit + each(0, 1)
  text = percentage_text(unexplained, earlier) else return
  shown = text.replace(".", "").replace("%", "").to_int() else never
  expect (shown > tolerance.units) == (judge(unexplained, earlier, tolerance).verdict is :over)
}

test "the latest setting that has started wins, at its own step and in its own direction" {
  stamp = Stamp { user_id: "admin", at: Moment.epoch() }
  place = between(1, 2)
  settings = [
    Setting { place, tolerance: 1, start: february(12), stamp },
    Setting { place, tolerance: 2, start: february(11), stamp },
    Setting { place, tolerance: 3, start: february(13), stamp },
    Setting { place, tolerance: 4, start: february(13), stamp },
    Setting { place, tolerance: 5, start: Date { year: 9999, month: 12, day: 31 }, stamp },
  ]
  expect [10, 11, 12, 13, 28].map(day => tolerance_on(settings, february(day), place))
    == [0, 2, 2, 4, 4]
  expect tolerance_on(settings, february(28), each(between(2, 1), between(1, 3), inside(1))) == 0
  expect tolerance_on([], february(28), place) == 0
}
