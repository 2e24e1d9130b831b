// Keeps one address from taking all of the server's time. Counting its datagrams isn't enough,
// since on large tables one request can be a thousand times the work of another.
import server/rate

// What a request costs is only known afterward, so this much is held back to pay for it.
const reserve_micros = 1_000_000

// An address may keep the server busy for two seconds at once, and then for a quarter of the time.
const micros_per_address = rate.Rate {
  name: "microseconds",
  n: 250_000,
  per: 1s,
  burst: 2_000_000 + reserve_micros,
}

// Don't wait between this and `charge`, or other requests could run on the same reserve.
pub fn has_time(address: Str) -> Bool {
  rate.remaining(micros_per_address, address).n >= reserve_micros
}

// A request that took more than the address has left takes all of it.
pub fn charge(address: Str, micros: Int) {
  left = rate.remaining(micros_per_address, address).n
  _ = rate.spend(micros_per_address, address, min(micros, left))
}
