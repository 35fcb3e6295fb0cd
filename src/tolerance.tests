// Judges subjects named 0, 1 and so on against 10 seconds a day.
fn judged(rates: [Rate?]) -> Answer {
  judge(List.filled_by(rates.size, at => Subject { name: "{at}", rate: rates[at] }), 10)
}

fn shown(gain: SecondsPerDay, margin: SecondsPerDay = 1) -> Rate { Rate { gain, margin } }

test "exactly the tolerance is within, either way, and a tenth more isn't" {
  expect judged([shown(10), shown(0), shown(-10)]) == :yes
  expect judged([shown(10), shown(10.1)]) == :no("1", :gaining)
  expect judged([shown(-10.1), shown(-10)]) == :no("0", :losing)
}

test "a failure names the rate that's furthest from zero, and the earliest on a tie" {
  expect judged([shown(20), shown(-30), shown(25)]) == :no("1", :losing)
  expect judged([shown(11), shown(-21), shown(21)]) == :no("1", :losing)
  expect judged([shown(21), shown(-21), shown(21)]) == :no("0", :gaining)
}

test "a subject that isn't measured stops a pass, but not a failure" {
  expect judged([none]) == :cannot_tell
  expect judged([shown(0), none]) == :cannot_tell
  expect judged([none, shown(11)]) == :no("1", :gaining)
}

test "a give or take that reaches across the tolerance doesn't change the answer" {
  expect judged([shown(9, margin: 50)]) == :yes
  expect judged([shown(11, margin: 10.9)]) == :no("0", :gaining)
}

test "a rate beyond the tolerance that's no clear gain or loss can't be judged" {
  expect judged([shown(each(11, -11), margin: 11)]) == :cannot_tell
  expect judged([shown(30, margin: 40), shown(-15)]) == :no("1", :losing)
}
