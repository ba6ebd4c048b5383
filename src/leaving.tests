import sim
import ./permits { Permits }

test "a step that's stopped is tried again until it goes through" with Permits = permits.new() {
  sim.allow_panics(10)
  recovery = Clock.monotonic() + 1s
  keep_trying(() => if Clock.monotonic() < recovery { panic("memory is short") })
  expect recovery <= Clock.monotonic() <= recovery + 200ms
}
