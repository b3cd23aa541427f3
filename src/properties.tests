// What has to hold of the library's answers for any records, such as that later ones change
// nothing. These compare its answers with each other. model.tests compares them with a slow
// model's.
import random
import ./charges { ledger }
import ./gate { Proposal, Ruling }
import ./helpers { count, hour }
import ./model { is_warning, model_is_stale, model_window_hours }
import ./records { format_time }
import ./render
import ./report { Report }
import ./roster { Roster }
import ./worlds { World, last_hour, quiet_hour, random_hour, recovery_hour, services_at }

fn printed_warnings(world: World, now: Moment) -> List<Text> {
  text = render.standings(Report(world.catalog(), now))
  text.lines().filter(line => is_warning(line)).map(line => "{line}").sorted()
}

test "a team's earlier standing is the one that a report gave then" (seed: u64) {
  world = each(World(seed), World.slow(seed), World(seed).with_retirements(seed))
  catalog = world.catalog()
  report = Report(catalog, world.hour(quiet_hour))
  latest = Roster(report)
  for at in Int(seed % 7) - 7..quiet_hour by 7 {
    then = Report(catalog, world.hour(at))
    for team in then.teams {
      expect latest.standing_at(team.name, then.at) == team.standing
    }
  }
}

test "budgets and exemptions add up to the window's failures" (seed: u64) {
  var world = World.at_each_pace(seed)
  for edit service in world.records.services { service.policy.window_days = world.pace }

  for at in Int(seed % 7)..last_hour by 7 {
    (start, now) = (world.hour(at - 24), world.hour(at))
    spent = services_at(world, now).sum(report => Int(report.usage.spent))
    exempt = ledger(world.catalog(), now)
      .filter(charge => charge.payer is :exemption(_) and charge.count.hour >= start)
      .sum(charge => charge.count.bad)
    failed = world.counts.filter(each => start <= each.hour < now).sum(each => each.bad)
    expect spent + exempt == failed
  }
}

test "later records and the order of the records change nothing" (seed: u64) {
  world = World.at_each_pace(seed)
  now = world.hour(random_hour(seed))
  var other = world.known_at(now), rng = random.new(seed)
  rng.shuffle(edit other.counts)
  rng.shuffle(edit other.records.services)
  rng.shuffle(edit other.records.incidents)
  rng.shuffle(edit other.records.exemptions)
  rng.shuffle(edit other.records.tasks)
  expect Report(other.catalog(), now) == Report(world.catalog(), now)
  expect ledger(other.catalog(), now) == ledger(world.catalog(), now)
}

test "rows with no requests change nothing, wherever they are" (seed: u64) {
  var bare = World.at_each_pace(seed)
  bare.counts.retain(each => each.good + each.bad > 0)

  // They go in the gaps, and before and after all the other rows.
  var padded = copy bare, rng = random.new(seed)
  counted = Set.of(bare.counts.map(each => (each.service, each.hour)))
  for service in bare.records.services {
    for at in -30..quiet_hour {
      row = count(service.name, at * bare.pace, 0, 0)
      if not counted.has((row.service, row.hour)) and rng.below(4) > 0 { padded.counts.push(row) }
    }
  }

  now = bare.hour(random_hour(seed))
  expect Report(padded.catalog(), now) == Report(bare.catalog(), now)
  expect ledger(padded.catalog(), now) == ledger(bare.catalog(), now)
}

test "trimmed counts are refused just when they begin while a required task is open" (seed: u64) {
  var world = World.at_each_pace(seed)
  cut = world.hour(Int(seed % 100))
  world.counts.retain(each => each.hour >= cut)

  hours = world.counts.filter(each => each.good + each.bad > 0).map(each => each.hour)
  start = hours.min() else {
    expect world.catalog().accounts.size == 3
    return
  }

  open = world.records.tasks.filter(task => {
    task.required and task.opened_at < start and not (task.done_at is some(done) and done <= start)
  })

  _ = world.catalog() catch problem {
    message = problem.message()
    expect message.contains(format_time(start))
      and open.any(task => message.contains(" {task.id} "))
    return
  }

  expect open.is_empty()
}

// A service's first count with data stays, since its coverage is measured from there.
test "losing the data of hours without failures never improves a standing" (seed: u64) {
  world = World.at_each_pace(seed)
  var patchy = copy world, rng = random.new(seed), seen = Set<Text>()
  patchy.counts.retain(each => {
    if each.good + each.bad == 0 { return true }
    is_first = not seen.has(each.service)
    seen.add(each.service)
    is_first or each.bad > 0 or rng.below(8) > 0
  })

  now = world.hour(random_hour(seed))
  whole = services_at(world, now)
  for at, report in services_at(patchy, now) {
    expect report.standing.severity >= whole[at].standing.severity
  }
}

test "the earliest thaw comes true in the best case, and no worse future beats it" (seed: u64) {
  whole = World.at_each_pace(seed)
  now = (10 + Int(seed % recovery_hour)) * whole.pace
  var past = whole.known_at(hour(now)), rng = random.new(seed)
  for edit task in past.records.tasks {
    task.done_at = min(task.done_at else hour(now) + 1s, hour(now) + 1s)
  }

  for at, report in services_at(past, hour(now)) {
    thaw = report.thaw else continue
    start = hour(now) - model_window_hours(report.service) * 1h
    recent = past.counts.filter(each => each.service == report.service.name and each.hour >= start)
    expect thaw.hourly_good == max(recent.map(each => each.good).max() else 0, 1)

    var best = copy past, worse = copy past
    for future in now..now + 48 * whole.pace {
      best.counts.push(count(report.service.name, future, thaw.hourly_good, 0))
      if rng.below(10) > 0 {
        good = thaw.hourly_good - rng.below(thaw.hourly_good / 4 + 1)
        worse.counts.push(count(report.service.name, future, good, rng.below(2)))
      }
    }

    expect services_at(best, thaw.earliest)[at].standing != :frozen
    for world in [best, worse] {
      changes = services_at(world, thaw.earliest - 1h)[at].history
      expect changes == report.history
    }
  }
}

test "marking a task done as its fix ships never makes a breach or uses a waiver" (seed: u64) {
  world = World.at_each_pace(seed).with_releases(seed)
  for turn, Ruling { release, verdict, .. } in gate.rulings(
    world.catalog(),
    world.hour(quiet_hour),
  ) {
    :fix(id) = verdict else continue
    var closed = copy world
    for edit task in closed.records.tasks {
      if task.id == id { task.done_at = release.shipped_at }
    }

    // On the hour, finishing the task may lift the freeze.
    ruling = gate.rulings(closed.catalog(), release.shipped_at)[turn]
    is_held =
      ruling.standing == :frozen or model_is_stale(world, release.service, release.shipped_at)
    expect ruling.verdict == if is_held { verdict } else { :clear }
  }
}

test "retiring a service changes no answer for an earlier time" (seed: u64) {
  world = World.at_each_pace(seed).with_releases(seed).with_retirements(seed)
  for position, service in world.records.services {
    retired_at = service.retired_at else continue
    (retired, kept) = (world.catalog(), world.keeping(position).catalog())
    for now in [retired_at - 1us, retired_at - (1 + Int(seed % 40)) * 1h] {
      expect render.standings(Report(retired, now)) == render.standings(Report(kept, now))
      expect render.history(Report(retired, now)) == render.history(Report(kept, now))
      expect gate.rulings(retired, now) == gate.rulings(kept, now)
      for each in world.records.services {
        proposal = Proposal { service: each.name, at: now }
        if each.retired_at is some(earlier) and earlier <= now {
          expect gate.decide(retired, proposal) fails gate.Retired { .. }
          expect gate.decide(kept, proposal) fails gate.Retired { .. }
        } else {
          expect gate.decide(retired, proposal) == gate.decide(kept, proposal)
        }
      }
    }
  }
}

test "retiring a service changes no charge, no warning and no other service" (seed: u64) {
  world = World.at_each_pace(seed).with_retirements(seed)
  now = world.hour(random_hour(seed))
  for position, service in world.records.services {
    if service.retired_at is none { continue }
    kept = world.keeping(position)
    expect ledger(world.catalog(), now) == ledger(kept.catalog(), now)
    expect printed_warnings(world, now) == printed_warnings(kept, now)
    expect services_at(world, now).filter(each => each.service.name != service.name)
      == services_at(kept, now).filter(each => each.service.name != service.name)
  }
}
