// Sends messages numbered 0 to 999 at once, and returns the numbers that have arrived by `now`.
fn arrivals(conditions: Conditions, now: Duration) -> List<Int> {
  var network = Network(conditions, random.new(1)), numbers = List<Int>()
  for number in 0..1000 { network.send(:to_server(number, :written(1, 0)), 0s) }
  while network.next_arrival(now) is some(:to_server(number, _)) { numbers.push(number) }
  numbers
}

test "a sound network delivers each message once, within its delay, in any order" {
  expect arrivals(Conditions {}, 0s) == []
  numbers = arrivals(Conditions {}, 2ms)
  expect not numbers.is_sorted() and numbers.sorted() == List.filled_by(1000, number => number)
}

test "about the given share is lost" {
  expect 650 < arrivals(Conditions { loss_percent: 30 }, 1s).size < 750
}

test "duplicates may come much later" {
  expect arrivals(Conditions { duplicate_percent: 100 }, 100ms).size < 2000
  expect arrivals(Conditions { duplicate_percent: 100 }, 200ms).size == 2000
}
