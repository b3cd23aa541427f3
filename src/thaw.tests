import ./budget { Days }
import ./catalog { Catalog }
import ./charges
import ./helpers { count, hour, service, task, traffic }
import ./records { Count, Records }
import ./replay { replay }

fn thaw_at(
  at: Int,
  take counts: List<Count>,
  take tasks: List<Task> = [],
  days: Days = 1,
) -> Thaw? {
  catalog = Catalog(Records { services: [service("web", window_days: days)], tasks }, counts)
  forecast(replay(catalog.account("web"), charges.postings(catalog)["web"], hour(at)), hour(at))
}

test "only a frozen service has a thaw" {
  expect thaw_at(30, traffic("web", 0, 100, [(30, 300)])) is none
}

test "the earliest thaw is when enough failures have left the window" {
  expect thaw_at(35, traffic("web", 0, 35, [(28, 100), (30, 100), (33, 100)]))
    == Thaw { obstacles: [:spending], open_tasks: [], earliest: hour(55), hourly_good: 100 }
}

test "good traffic can bring a thaw before any failure leaves" {
  // 30 failures are under half of the allowance once there are more than 600 requests.
  expect thaw_at(1, [count("web", 0, 100, 30)])?.earliest == hour(6)
}

test "the best hour is sought in the whole window, and no further back" {
  days = each(1, 3, 28, 90)
  now = days * 24 + 1
  var counts = traffic("web", 0, now, [(now - 1, 1_000_000_000)])
  counts[0].good = 9000  // This hour has just left the window.
  counts[each(1, now / 2, now - 1)].good = 700
  expect thaw_at(now, counts, days: days) == Thaw {
    obstacles: [:spending],
    open_tasks: [],
    earliest: hour(now + days * 24),
    hourly_good: 700,
  }
}

test "when only a task remains, the thaw can come in the next hour" {
  tasks: List<Task> = [task("A", "web", 32, 40), task("B", "web", 32, 70), task("C", "web", 61)]
  expect thaw_at(60, traffic("web", 0, 100, [(30, 300)]), tasks)
    == Thaw { obstacles: [:tasks], open_tasks: [tasks[1]], earliest: hour(61), hourly_good: 100 }
}

test "a service that has gone dark has to fill its window again" {
  expect thaw_at(500, traffic("web", 0, 31, [(30, 300)])) == Thaw {
    obstacles: [:spending, :coverage, :latest_hour],
    open_tasks: [],
    earliest: hour(522),
    hourly_good: 1,
  }
}

test "a service that has only ever failed can thaw when the window has turned over" {
  expect thaw_at(1, [count("web", 0, 0, 1000)])?.earliest == hour(25)
}
