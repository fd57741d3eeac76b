// How counts and gaps are put into words, on the page and in the server's refusals and history.
import ./directions { Direction, direction_of }

pub fn count_text(count: Int?) -> Text { count?.with_commas() else "missing" }

pub fn events_text(amount: Int, direction: Direction) -> Text {
  "{amount.with_commas()} {direction.name}"
}

pub fn gap_text(gap: Int?) -> Text {
  match gap {
    none => "unknown"
    some(0) => "0"
    some(size) => events_text(size.abs(), direction_of(size))
  }
}

expect [gap_text(1200), gap_text(-5), gap_text(0), gap_text(none)]
  == ["1,200 lost", "5 extra", "0", "unknown"]

expect count_text(0) == "0" and count_text(none) == "missing"

// What's unexplained as a percentage of a count. It rounds up, so that a gap that's over its limit
// never reads as its tolerance.
pub fn percentage_text(unexplained: Int, count: Int) -> Text? {
  if count == 0 { return none }
  thousandths = (i128(unexplained.abs()) * 100_000 + count - 1) / count
  "{Int(thousandths / 1_000).with_commas()}.{Int(thousandths % 1_000).zero_pad(3)}%"
}
