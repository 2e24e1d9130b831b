import tasks

type CostMs = Int where 1 <= it <= 1000

// Asks again and again for 20 s, and returns how long the server worked on that.
fn time_taken(address: Str, costs: [CostMs]) -> Duration {
  deadline = Clock.monotonic() + 20s
  var worked = 0s, served = 0
  while Clock.monotonic() < deadline {
    if not has_time(address) {
      _ = tasks.sleep(10ms)
      continue
    }

    cost = Duration.from_ms(costs[served % costs.size])
    _ = tasks.sleep(cost)
    charge(address, cost.micros())
    worked += cost
    served += 1
  }

  worked
}

// That's two seconds and a quarter of twenty, give or take one request.
test "an address gets its share of the time and no more, whatever its requests cost" (
  costs: [CostMs; 3],
) {
  expect 6s <= time_taken("runaway", costs) <= 8s
  expect has_time("another")
}

test "a request that takes longer than a whole share uses it up, for four seconds" {
  charge("slow", 60_000_000)
  _ = tasks.sleep(3990ms)
  expect not has_time("slow")
  _ = tasks.sleep(20ms)
  expect has_time("slow")
}
