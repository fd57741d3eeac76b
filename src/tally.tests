import ./helpers/values { tally_of }

fn gaps(tally: Tally) -> List<Int?> { tally.steps().map(step => step.gap) }

fn blind_spots(tally: Tally) -> List<BlindSpot> {
  tally.steps().filter_map(step => step.blind_spot)
}

test "there's a gap inside each stage and between neighbors, and a surplus is negative" {
  tally = tally_of([(1000, 900), (920, 700), (700, 650)])
  expect tally.places() == [inside(1), between(1, 2), inside(2), between(2, 3), inside(3)]
  expect gaps(tally) == [100, -20, 220, 0, 50]
  expect blind_spots(tally).is_empty()
}

test "zero is a count, and a missing count isn't zero" {
  expect gaps(tally_of([(500, 0), (0, 0)])) == [500, 0, 0]
  expect gaps(tally_of([(500, none), (0, 0)])) == [none, none, 0]
  expect gaps(Tally { stages: [1, 2] }) == [none, none, none]
  expect Tally { stages: [1, 2] }.missing_counts() == 4
}

test "what changes across missing counts is a blind spot" {
  tally = tally_of([(1000, 900), (none, none), (700, 650)])
  expect gaps(tally) == [100, none, none, none, 50]
  expect blind_spots(tally) == [BlindSpot { since: Point { stage: 1, side: :sent }, size: 200 }]
  expect tally.steps()[3].blind_spot is not none
}

test "nothing is known before the first count that was entered, or after the last" {
  tally = tally_of([(none, 900), (880, none)])
  expect gaps(tally) == [none, 20, none] and blind_spots(tally).is_empty()
  expect tally.first_count() is none and tally.last_count() is none
}

test "a pipeline with no stages has no steps" { expect tally_of([]).steps().is_empty() }

test "the changes are those between each two counts that were entered" (
  pairs: List<(Count?, Count?)>,
) {
  entered: List<Int> =
    pairs.flat_map(pair => [pair.0, pair.1]).filter_map(it => it.map(n => Int(n)))
  var expected = List<Int>()
  for i in 1..entered.size { expected.push(entered[i - 1] - entered[i]) }

  steps = tally_of(pairs).steps()
  expect steps.filter_map(it => if it.gap is none { it.blind_spot?.size } else { it.gap })
    == expected
}
