const start = MonotonicTime.distant_past()

test "each period of silence is one miss, from just after it ends" {
  var watch = Watch.new(100ms, start)
  expect watch.count_missed(start + 100ms) == 0
  expect watch.count_missed(start + 100ms + 1us) == 1
  expect watch.count_missed(start + 200ms) == 0
  expect watch.count_missed(start + 550ms) == 4
  watch.restart(start + 550ms)
  expect watch.due == start + 650ms
}

test "a long stall is counted in one step" {
  var watch = Watch.new(1ms, start)
  expect watch.count_missed(start + 24h * 3650) == 315_359_999_999
}

test "stating the terms again, or changing them and back, buys no time" {
  var watch = Watch.new(100ms, start)
  watch.set_period(each(1ms, 100ms, 1s, forever), start + 50ms)
  watch.set_period(100ms, start + 50ms)
  expect watch.due == start + 100ms
}

test "a longer period counts from the latest sample or miss" {
  var watch = Watch.new(100ms, start)
  expect watch.count_missed(start + 250ms) == 2
  watch.set_period(1s, start + 250ms)
  expect watch.due == start + 1200ms
}

test "a shorter period doesn't reach into the past" {
  var watch = Watch.new(10s, start)
  watch.set_period(100ms, start + 5s)
  expect watch.due == start + 5100ms
}
