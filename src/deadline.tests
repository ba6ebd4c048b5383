const start = MonotonicTime.distant_past()

test "each period of silence is one miss, from just after it ends" {
  var watch = Watch.new(100ms, start)
  expect watch.count_missed(start + 100ms) == 0
  expect watch.count_missed(start + 100ms + 1us) == 1
  expect watch.count_missed(start + 200ms) == 0
  expect watch.count_missed(start + 550ms) == 4
  watch.record_sample(start + 550ms, start + 550ms)
  expect watch.due == start + 650ms
}

test "a long stall is counted in one step" {
  var watch = Watch.new(1ms, start)
  expect watch.count_missed(start + 24h * 3650) == 315_359_999_999
}

test "stating the terms again, or changing them and back, buys no time" {
  var watch = Watch.new(100ms, start)
  watch.set_period(each(1ms, 100ms, 1s, forever), start + 50ms)
  watch.set_period(100ms, start + 50ms)
  expect watch.due == start + 100ms
}

test "a longer period counts from the latest sample or miss" {
  var watch = Watch.new(100ms, start)
  expect watch.count_missed(start + 250ms) == 2
  watch.set_period(1s, start + 250ms)
  expect watch.due == start + 1200ms
}

test "a shorter period doesn't reach into the past" {
  var watch = Watch.new(10s, start)
  watch.set_period(100ms, start + 5s)
  expect watch.due == start + 5100ms
}

test "the next deadline runs from when a sample was taken" {
  var watch = Watch.new(100ms, start)
  watch.record_sample(start + 30ms, start + 90ms)
  expect watch.due == start + 130ms
  watch.set_period(1s, start + 90ms)
  expect watch.due == start + 1030ms
}

test "a sample from before the offer, a later sample or a counted miss moves no deadline" {
  offered = start + 2h
  earlier = each(1us, 50ms, 1h)
  var watch = Watch.new(100ms, offered)
  watch.record_sample(offered - earlier, offered + 10ms)
  expect watch.due == offered + 100ms

  watch.record_sample(offered + 80ms, offered + 80ms)
  watch.record_sample(offered + 80ms - earlier, offered + 90ms)
  expect watch.due == offered + 180ms

  expect watch.count_missed(offered + 300ms) == 2
  watch.record_sample(offered + 280ms - earlier, offered + 300ms)
  expect watch.due == offered + 380ms
}

test "after a shorter period, a sample's deadline holds unless it's in the past" {
  (taken, due) = each((4s, 5100ms), (4949ms, 5100ms), (4950ms, 5050ms), (5020ms, 5120ms))
  var watch = Watch.new(10s, start)
  watch.set_period(100ms, start + 5s)
  watch.record_sample(start + taken, start + 5050ms)
  expect watch.due == start + due
}
