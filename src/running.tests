// The probes that are left running after probes 1 to `count` have begun, with room for three.
fn left_running(count: Int, newest_result: Int) -> List<Int> {
  var running = Running.new(Share { limit: 3, room: 3 })
  for probe in 1..=count { running.begin(probe, newest_result) }
  running.probes
}

test "at the limit, the oldest probe stays, along with the newest ones" {
  expect left_running(3, 0) == [1, 2, 3]
  expect left_running(4, 0) == [1, 3, 4]
  expect left_running(9, 0) == [1, 8, 9]
}

test "a probe that a newer result has overtaken is the first to go" {
  expect left_running(4, 1) == [2, 3, 4]
  expect left_running(9, 2) == [3, 8, 9]
}

test "a displaced probe keeps its files until it ends, and then the longest wait is over first" {
  var running = Running.new(Share { limit: 3, room: 3 })
  for probe in 1..=5 { running.begin(probe, 0) }
  expect running.probes == [1, 4, 5] and running.admitted == [1, 2, 3]
  running.end(3)
  expect running.admitted == [1, 2, 4]
}
