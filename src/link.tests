test "packets cross one after another, and idle time is lost" {
  var link = Link(1000)
  link.carry(500)
  link.idle_until(100ms)
  link.carry(250)
  expect link.free_at == 750ms
  link.idle_until(10s)
  link.carry(1)
  expect link.free_at == 10s + 1ms
}

test "a new rate is for what's sent from then on" {
  var link = Link(1000)
  link.carry(500)
  link = link.at_rate(100)
  link.carry(10)
  expect link.free_at == 600ms
}

expect Link(max_rate).time_for(1) == 1us
expect [1, 8000, max_rate].map(rate => Link(rate).piece_size()) == [128, 160, 1385]
