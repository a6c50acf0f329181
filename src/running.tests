test "a full link has one probe wait for the next to end, and skips the rest" {
  var running = Running.new(2)
  for number in 1..=5 { expect running.begin(number) == (number <= 3) }
  expect running.admitted == [1, 2] and running.waiting == 3
  running.end(2)
  expect running.admitted == [1, 3] and running.waiting is none
}

test "a probe that stops waiting is never admitted" {
  var running = Running.new(1)
  expect running.begin(1) and running.begin(2)
  running.end(2)
  running.end(1)
  expect running.admitted.is_empty() and running.waiting is none
}
