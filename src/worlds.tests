// Random records for three services over a few days, crowded enough that they often overlap. The
// tests here check that they reach the cases that model.tests and properties.tests are after.
import random { Rng }
import ./budget { Policy, Target, Threshold }
import ./catalog { Catalog }
import ./charges { ledger }
import ./gate
import ./helpers { count, hour }
import ./model { model_blames_retired, model_payer }
import ./records {
  Count, Exemption, Finding, Hour, Incident, Records, Release, Service, Task, Waiver,
}
import ./report { Report, ServiceReport }

// Most failures have left a one-day window by `recovery_hour`, the counts end at `last_hour`, and
// by `quiet_hour` they're all out of every window.
pub const recovery_hour = 70
pub const last_hour = 90
pub const quiet_hour = 150

const names: List<Text> = ["api", "db", "web"]
const targets: List<Target> = [80, 90, 97.5]
const thresholds: List<Threshold> = [1, 25, 50, 50, 75, 90, 100]

// `pace` is how many times slower than usual things happen.
pub data World { records: Records, counts: List<Count>, pace: Int = 1 }

// A usual world's hour, at this one's pace.
pub fn World.hour(self, number: Int) -> Hour { hour(number * @pace) }

pub fn World.catalog(self) -> Catalog { Catalog(@records, @counts) }

pub fn World.service(self, name: Str) -> Service {
  @records.services.first_where(each => each.name == name) else panic("it's recorded")
}

pub fn random_hour(seed: u64) -> Int { Int(seed % quiet_hour) }

// A test that calls this runs twice, with a usual world and with a slow one.
pub fn World.at_each_pace(seed: u64) -> World { each(World(seed), World.slow(seed)) }

pub fn World.new(seed: u64) -> World {
  var rng = random.new(seed), counts = List<Count>()
  for name in names { counts.append(random_counts(edit rng, name)) }

  records = Records {
    services: names.map(name => random_service(edit rng, name)),
    incidents: List.filled_by(rng.below(6), number => random_incident(edit rng, number)),
    exemptions: List.filled_by(rng.below(5), number => random_exemption(edit rng, number)),
    tasks: List.filled_by(rng.below(5), number => random_task(edit rng, number)),
  }

  World { records, counts }
}

// A world that's spread over weeks or months, with windows of up to 90 days and decisions that come
// as late. It has no more counts than a usual one, which keeps the model quick.
pub fn World.slow(seed: u64) -> World {
  var rng = random.new(~seed)
  pace = 2 + rng.below(44)
  var world = World { ..World(seed), pace }
  for edit each in world.counts { each.hour = slowed(each.hour, pace) }
  for edit service in world.records.services {
    service.policy.window_days *= pace
    service.policy.min_coverage = max(service.policy.min_coverage / pace, 1)
  }

  for edit incident in world.records.incidents {
    incident.from = slowed(incident.from, pace)
    if incident.until is some(until) { incident.until = slowed(until, pace) }
    for edit finding in incident.findings { finding.found_at = slowed(finding.found_at, pace) }
  }

  for edit exemption in world.records.exemptions {
    exemption.from = slowed(exemption.from, pace)
    exemption.until = slowed(exemption.until, pace)
    exemption.granted_at = slowed(exemption.granted_at, pace)
  }

  for edit task in world.records.tasks {
    task.opened_at = slowed(task.opened_at, pace)
    task.done_at = task.done_at.map(at => slowed(at, pace))
  }

  world
}

// Adds releases and waivers, on so few times that many of them tie, with each other and with tasks.
pub fn World.with_releases(take self, seed: u64) -> World {
  var rng = random.new(seed ^ 1)
  for edit service in @records.services {
    service.policy.stale_after = pick(edit rng, [1, 2, 3, 40]) * @pace
  }

  var times = List.filled_by(12, _ => slowed(hour(0) + rng.below(last_hour * 2) * 30m, @pace))
  for task in @records.tasks {
    times.extend([task.opened_at, task.done_at else task.opened_at])
  }

  for number in 0..rng.below(30) {
    task: Text? = if @records.tasks.is_empty() { none } else { pick(edit rng, @records.tasks).id }
    @records.releases.push(Release {
      id: "R{number}",
      service: pick(edit rng, names),
      shipped_at: pick(edit rng, times),
      task: if rng.below(2) == 0 { task } else { none },
      emergency: rng.below(8) == 0,
    })
  }

  for number in 0..rng.below(15) {
    (first, second) = (pick(edit rng, times), pick(edit rng, times))
    if first == second { continue }
    @records.waivers.push(Waiver {
      id: "W{number}",
      team: pick(edit rng, @records.services).team,
      granted_at: min(first, second),
      expires_at: max(first, second),
      reason: "Agreed launch",
    })
  }

  self
}

// Retires about half of the services, and drops the releases and findings that would be refused.
pub fn World.with_retirements(take self, seed: u64) -> World {
  var rng = random.new(seed ^ 2)
  for edit service in @records.services {
    if rng.below(2) == 0 { continue }
    at = hour((rng.below(last_hour + 10) - 5) * @pace)
    service.retired_at = at
    @records.releases.retain(each => each.service != service.name or each.shipped_at < at)
  }

  @records.incidents = @records.incidents.map(incident => Incident {
    ..incident,
    findings: incident.findings.filter(
      finding => not model_blames_retired(self, incident, finding)
    ),
  })

  self
}

// Leaves out all that was counted or decided after `now`.
pub fn World.known_at(take self, now: Moment) -> World {
  @counts.retain(each => each.hour < now)
  for edit incident in @records.incidents { incident.findings.retain(each => each.found_at <= now) }
  @records.exemptions.retain(each => each.granted_at <= now)
  @records.tasks.retain(each => each.opened_at <= now)
  self
}

// The records and counts as they stood just before a release shipped, in some other order.
pub fn World.before(self, release: Release, seed: u64) -> World {
  now = release.shipped_at
  var past = @known_at(now), rng = random.new(seed)
  past.counts.retain(each => each.hour + 1h <= now)
  past.records.incidents.retain(each => each.from <= now)
  past.records.waivers.retain(each => each.granted_at <= now)
  past.records.releases.retain(each => (each.shipped_at, each.id[..]) < (now, release.id[..]))
  for edit task in past.records.tasks {
    if task.done_at is some(done) and done > now { task.done_at = none }
  }

  for edit service in past.records.services {
    if service.retired_at is some(retired) and retired > now { service.retired_at = none }
  }

  // Nobody could name a task that wasn't opened yet.
  for edit earlier in past.records.releases {
    if not past.records.tasks.any(each => earlier.task == each.id) { earlier.task = none }
  }

  rng.shuffle(edit past.records.services)
  rng.shuffle(edit past.records.releases)
  rng.shuffle(edit past.records.waivers)
  past
}

// The same world, had the service at this position never been retired.
pub fn World.keeping(take self, position: Int) -> World {
  @records.services[position].retired_at = none
  self
}

// The remaining services' reports, in order of name.
pub fn services_at(world: World, now: Moment) -> List<ServiceReport> {
  Report(world.catalog(), now).teams
    .flat_map(team => team.services)
    .sorted_by(each => each.service.name[..])
}

fn slowed(at: Moment, pace: Int) -> Moment { hour(0) + (at - hour(0)) * pace }

fn pick<T: Copy>(edit rng: Rng, choices: [T]) -> T { choices[rng.below(choices.size)] }

// A time on the hour or the half hour, in the two days from `from`.
fn later(edit rng: Rng, from: Moment) -> Moment { from + rng.below(96) * 30m }

fn random_service(edit rng: Rng, name: Str) -> Service {
  policy = Policy {
    target: pick(edit rng, targets),
    window_days: 1 + rng.below(5) / 4,
    caution_above: pick(edit rng, thresholds),
    exit_below: pick(edit rng, thresholds),
    min_coverage: pick(edit rng, thresholds),
  }

  Service { name, team: "team {rng.below(2)}", policy }
}

// Failures come mostly in the first 40 hours. Gaps are single hours, and sometimes a long blackout.
fn random_counts(edit rng: Rng, name: Str) -> List<Count> {
  var counts = List<Count>(), at = rng.below(10)
  while at < last_hour {
    bad = if rng.below(if at < 40 { 6 } else { 30 }) == 0 { rng.below(15) * 10 } else { 0 }
    counts.push(count(name, at, rng.below(11) * 10, bad))
    at += match rng.below(100) {
      0 => 30
      1..=6 => 2
      else => 1
    }
  }

  counts
}

// Findings made at the same time may not disagree, so each has its own second.
fn random_incident(edit rng: Rng, number: Int) -> Incident {
  from = hour(rng.below(40))
  findings = List.filled_by(rng.below(3), each => Finding {
    at_fault: pick(edit rng, names),
    found_at: later(edit rng, from) + (number * 2 + each) * 1s,
  })

  until: Moment? = if rng.below(8) == 0 { none } else { from + (1 + rng.below(20)) * 1h }
  Incident { id: "I{number}", service: pick(edit rng, names), from, until, findings }
}

fn random_exemption(edit rng: Rng, number: Int) -> Exemption {
  from = hour(rng.below(40))
  Exemption {
    id: "E{number}",
    service: pick(edit rng, names),
    from,
    until: from + (1 + rng.below(20)) * 1h,
    granted_at: later(edit rng, from - 12h),
    reason: "maintenance",
  }
}

fn random_task(edit rng: Rng, number: Int) -> Task {
  opened_at = later(edit rng, hour(10))
  Task {
    id: "T{number}",
    service: pick(edit rng, names),
    title: "Mend it",
    required: rng.below(4) > 0,
    opened_at,
    done_at: if rng.below(6) == 0 { none } else { later(edit rng, opened_at) },
  }
}

test "the random worlds reach the cases that matter" {
  var thaws = 0, held_by_tasks = 0, moved = 0, exempt = 0
  for seed in 0..50 {
    world = World(u64(seed))
    for report in services_at(world, hour(recovery_hour)) {
      thaws += report.history[..max(report.history.size - 1, 0)].count(
        each => each.standing == :frozen
      )
      if report.thaw is some(thaw) and thaw.obstacles == [:tasks] { held_by_tasks += 1 }
    }

    for charge in ledger(world.catalog(), hour(recovery_hour)) {
      match charge.payer {
        :budget(name) => if name != charge.count.service { moved += 1 }
        :exemption(_) => exempt += 1
      }
    }
  }

  expect thaws >= 30 and held_by_tasks >= 3 and moved >= 20 and exempt >= 20
}

test "the slow worlds reach long windows, and charges that move after weeks" {
  var thaws = 0, moved_late = 0
  for seed in 0..50 {
    world = World.slow(u64(seed))
    for report in services_at(world, world.hour(recovery_hour)) {
      if report.service.policy.window_days > 28 and report.standing != :frozen {
        thaws += report.history.count(each => each.standing == :frozen)
      }
    }

    if world.pace <= 21 { continue }
    moved_late += world.counts.count(each => {
      each.bad > 0
        and model_payer(world, each, each.hour + 7 * 24h)
          != model_payer(world, each, each.hour + 21 * 24h)
    })
  }

  expect thaws >= 10 and moved_late >= 10
}

test "the random releases reach every verdict" {
  rulings = List
    .filled_by(50, seed => World(u64(seed)).with_releases(u64(seed)))
    .flat_map(world => gate.rulings(world.catalog(), hour(last_hour)))
  expect rulings.count(each => each.verdict is :clear and each.standing == :caution) >= 20
  expect rulings.count(each => each.verdict is :emergency) >= 20
  expect rulings.count(each => each.verdict is :fix(_)) >= 20
  expect rulings.count(each => each.verdict is :waived(_)) >= 20
  expect rulings.count(each => each.verdict is :blocked and each.standing == :frozen) >= 20
  expect rulings.count(each => each.verdict is :blocked and each.standing != :frozen) >= 5
}

test "the random retirements reach services that leave on time, leave late and stay frozen" {
  var on_time = 0, late = 0, staying = 0
  for seed in 0..50 {
    world = World(u64(seed)).with_retirements(u64(seed))
    for each in Report(world.catalog(), hour(last_hour)).retirements {
      if each.service.retired_at == each.left_at { on_time += 1 } else { late += 1 }
    }

    staying += services_at(world, hour(last_hour))
      .count(each => each.service.is_retired(hour(last_hour)))
  }

  expect on_time >= 10 and late >= 10 and staying >= 10
}
