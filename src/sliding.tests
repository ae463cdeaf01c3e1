// More than one day in three, over six days.
fn two_in_three(backdate_to: Backdate) -> SlidingTest {
  SlidingTest { more_than: 1, backdate_to, window_starts: [0, 0, 0, 1, 2, 3] }
}

const counts = [false, false, true, true, false, false]

test "a test is met only while more than its threshold of days is in the window" {
  outcomes = two_in_three(each(Backdate.all)).outcomes(counts)
  expect outcomes.map(outcome => outcome?.count) == [none, none, none, 2, 2, none]
}

test "each backdating rule gives its own day" {
  expect two_in_three(:first_counted_day).outcomes(counts)[3]?.effective == 2
  expect two_in_three(:window_start).outcomes(counts)[3]?.effective == 1
  expect two_in_three(:day_met).outcomes(counts)[3]?.effective == 3
}
