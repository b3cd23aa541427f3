// Compares the library with a slow model, which works each hour out afresh from the raw records and
// calls none of the library's rules.
import random
import ./budget { Usage }
import ./charges { Payer, ledger }
import ./gate { Decision, Freeze, Hold, Proposal, Ruling, Verdict }
import ./helpers { count, hour }
import ./records { Count, Finding, Incident, Release, Service, format_time }
import ./render
import ./replay { Change }
import ./report { Report, ServiceReport }
import ./roster { Roster }
import ./standing { Standing }
import ./worlds { World, last_hour, quiet_hour, random_hour, recovery_hour }

fn model_payer(world: World, failed: Count, now: Moment) -> Payer {
  var latest: Finding? = none
  for incident in world.records.incidents {
    if incident.service != failed.service or failed.hour < incident.from { continue }
    if incident.until is some(until) and failed.hour >= until { continue }
    for finding in incident.findings {
      if finding.found_at > now { continue }
      if latest is some(other) and other.found_at > finding.found_at { continue }
      latest = finding
    }
  }

  at_fault = latest?.at_fault else failed.service
  exemptions = world.records.exemptions.filter(each => {
    each.service == at_fault and each.granted_at <= now and each.from <= failed.hour < each.until
  })

  first = exemptions.min_by(each => (each.granted_at, each.id[..])) else return :budget(at_fault)
  :exemption(first.id)
}

fn model_usage(world: World, service: Service, now: Moment) -> Usage {
  start = now - service.policy.window_days * 24h
  var usage = Usage {}
  for each in world.counts {
    if each.hour >= now or each.good + each.bad == 0 { continue }
    if each.service == service.name {
      usage.hours_watched = max(usage.hours_watched, (now - max(each.hour, start)) / 1h)
    }

    if each.hour < start { continue }
    if each.bad > 0 and model_payer(world, each, now) == :budget(service.name) {
      usage.spent += each.bad
    }

    if each.service == service.name {
      usage.good += each.good
      usage.hours_with_data += 1
      if each.hour == now - 1h { usage.has_latest_hour = true }
    }
  }

  usage
}

fn model_standing(
  world: World,
  service: Service,
  before: Standing,
  usage: Usage,
  now: Moment,
) -> Standing {
  policy = service.policy

  // Both are in millionths of a request.
  spent = usage.spent * 1_000_000
  allowance = (usage.good + usage.spent) * (1_000_000 - policy.target.units)
  is_covered = usage.hours_with_data > 0
    and 100 * usage.hours_with_data >= policy.min_coverage * usage.hours_watched
  are_tasks_done = world.records.tasks.all(task => {
    task.service != service.name
      or not task.required
      or task.opened_at > now
      or (task.done_at is some(done) and done <= now)
  })

  may_thaw = 100 * spent < policy.exit_below * allowance and is_covered and are_tasks_done

  earned: Standing = if spent > allowance or (before == :frozen and not may_thaw) {
    :frozen
  } else if 100 * spent > policy.caution_above * allowance or not is_covered {
    :caution
  } else {
    :normal
  }

  if not usage.has_latest_hour and Int(earned) < Int(before) { before } else { earned }
}

fn model_has_left(service: Service, standing: Standing, now: Moment) -> Bool {
  service.retired_at is some(retired) and retired <= now and standing != :frozen
}

// Whether a finding blames another service for failures from its `retired_at` on.
pub fn model_blames_retired(world: World, incident: Incident, finding: Finding) -> Bool {
  blamed = world.service(finding.at_fault)
  retired_at = blamed.retired_at else return false
  blamed.name != incident.service and world.counts.any(each => {
    each.service == incident.service
      and each.bad > 0
      and each.hour >= retired_at
      and each.hour >= incident.from
      and not (incident.until is some(until) and each.hour >= until)
  })
}

fn model_history(world: World, service: Service, end: Moment) -> List<Change> {
  var history = List<Change>(), before = Standing.caution
  for at in 0..=(end - hour(0)) / 1h {
    if model_has_left(service, before, hour(at - 1)) { break }
    usage = model_usage(world, service, hour(at))
    standing = model_standing(world, service, before, usage, hour(at))
    if standing != before { history.push(Change { at: hour(at), standing, usage }) }
    before = standing
  }

  history
}

// What `standing` has to say of a team's incidents.
fn model_warnings(world: World, team: Str, now: Moment) -> List<Text> {
  var lines = List<Text>()
  for incident in world.records.incidents.sorted_by(each => (each.service[..], each.id[..])) {
    service = world.service(incident.service)
    if service.team != team { continue }

    counted = Set.of(
      world.counts
        .filter(each => each.service == service.name and each.good + each.bad > 0)
        .map(each => each.hour)
    )
    var missing = 0
    for age in 1..=service.policy.window_days * 24 {
      at = now - age * 1h
      if at < incident.from or (incident.until is some(until) and at >= until) { continue }
      if not counted.has(at) { missing += 1 }
    }

    if missing > 0 {
      hours = if missing == 1 { "1 hour" } else { "{missing.with_commas()} hours" }
      lines.push("  {service.name} has no data for {hours} of {incident.id}.")
    }

    if incident.from <= now and not (incident.until is some(until) and until <= now) {
      lines.push("  {service.name} has had {incident.id} open since {format_time(incident.from)}.")
    }
  }

  lines
}

fn model_is_stale(world: World, name: Str, now: Moment) -> Bool {
  end = now.round_down(1h)
  start = end - world.service(name).policy.stale_after * 1h
  not world.counts.any(
    each => each.service == name and each.good + each.bad > 0 and start <= each.hour < end
  )
}

fn model_verdict(world: World, release: Release, standing: Standing, earlier: [Ruling]) -> Verdict {
  (team, now) = (world.service(release.service).team, release.shipped_at)
  if standing != :frozen and not model_is_stale(world, release.service, now) { return :clear }
  if release.emergency { return :emergency }
  for task in world.records.tasks {
    if release.task != task.id or world.service(task.service).team != team { continue }
    if task.opened_at <= now and not (task.done_at is some(done) and done < now) {
      return :fix(task.id)
    }
  }

  usable = world.records.waivers.filter(each => {
    each.team == team
      and each.granted_at <= now < each.expires_at
      and not earlier.any(ruling => ruling.verdict == :waived(each.id))
  })

  first = usable.min_by(each => (each.expires_at, each.id[..])) else return :blocked
  :waived(first.id)
}

fn model_rulings(world: World, now: Moment) -> List<Ruling> {
  histories = world.records.services.map(each => (each, model_history(world, each, now)))
  var rulings = List<Ruling>()
  for release in world.records.releases.sorted_by(each => (each.shipped_at, each.id[..])) {
    if release.shipped_at > now { continue }

    var standing = Standing.normal
    for (service, history) in histories {
      if service.team != world.service(release.service).team { continue }
      own = history.last_where(change => change.at <= release.shipped_at)?.standing else :caution
      if model_has_left(service, own, release.shipped_at) { continue }
      if Int(own) > Int(standing) { standing = own }
    }

    verdict = model_verdict(world, release, standing, rulings)
    rulings.push(Ruling { release, standing, verdict })
  }

  rulings
}

fn services_at(world: World, now: Moment) -> List<ServiceReport> {
  Report(world.catalog(), now).teams
    .flat_map(team => team.services)
    .sorted_by(each => each.service.name[..])
}

test "each service's history and spending match the model" (seed: u64) {
  world = World.at_each_pace(seed)
  end = world.hour(each(random_hour(seed), last_hour))
  reports = services_at(world, end)
  expect reports.map(report => report.service) == world.records.services
  for report in reports {
    expect report.history == model_history(world, report.service, end)
    expect report.usage == model_usage(world, report.service, end)
  }
}

test "a team's earlier standing is the one that a report gave then" (seed: u64) {
  world = each(World(seed), World.slow(seed), World(seed).with_retirements(seed))
  catalog = world.catalog()
  report = Report(catalog, world.hour(quiet_hour))
  latest = Roster(report)
  for at in Int(seed % 7) - 7..quiet_hour by 7 {
    then = Report(catalog, world.hour(at))
    for team in then.teams {
      expect latest.standing_at(team.name, then.at) == team.standing
    }
  }
}

test "each team's lines end with the model's warnings, and have no others" (seed: u64) {
  world = World.at_each_pace(seed)
  now = hour(Int(seed % 100) * world.pace + Int(seed / 100 % 100) % world.pace)
  for part in render.standings(Report(world.catalog(), now)).split_text("\nTeam ").list()[1..] {
    (team, _) = part.cut(':')
    lines = part.lines()
    start = lines.find_where(line => is_warning(line)) else lines.size
    expect lines[start..].join("\n") == model_warnings(world, team, now).join("\n")
  }
}

fn is_warning(line: Str) -> Bool {
  line.contains(" has no data ") or line.contains(" open since ")
}

test "the ledger has each failure once, with the model's payer" (seed: u64) {
  world = World.at_each_pace(seed)
  now = world.hour(random_hour(seed))
  failed = world.counts.filter(each => each.bad > 0 and each.hour < now)
  expect ledger(world.catalog(), now).map(charge => (charge.count, charge.payer))
    == failed.map(each => (each, model_payer(world, each, now)))
}

test "budgets and exemptions add up to the window's failures" (seed: u64) {
  var world = World.at_each_pace(seed)
  for edit service in world.records.services { service.policy.window_days = world.pace }

  for at in Int(seed % 7)..last_hour by 7 {
    (start, now) = (world.hour(at - 24), world.hour(at))
    spent = services_at(world, now).sum(report => Int(report.usage.spent))
    exempt = ledger(world.catalog(), now)
      .filter(charge => charge.payer is :exemption(_) and charge.count.hour >= start)
      .sum(charge => charge.count.bad)
    failed = world.counts.filter(each => start <= each.hour < now).sum(each => each.bad)
    expect spent + exempt == failed
  }
}

test "later records and the order of the records change nothing" (seed: u64) {
  world = World.at_each_pace(seed)
  now = world.hour(random_hour(seed))
  var other = world.known_at(now), rng = random.new(seed)
  rng.shuffle(edit other.counts)
  rng.shuffle(edit other.records.services)
  rng.shuffle(edit other.records.incidents)
  rng.shuffle(edit other.records.exemptions)
  rng.shuffle(edit other.records.tasks)
  expect Report(other.catalog(), now) == Report(world.catalog(), now)
  expect ledger(other.catalog(), now) == ledger(world.catalog(), now)
}

test "rows with no requests change nothing, wherever they are" (seed: u64) {
  var bare = World.at_each_pace(seed)
  bare.counts.retain(each => each.good + each.bad > 0)

  // They go in the gaps, and before and after all the other rows.
  var padded = copy bare, rng = random.new(seed)
  counted = Set.of(bare.counts.map(each => (each.service, each.hour)))
  for service in bare.records.services {
    for at in -30..quiet_hour {
      row = count(service.name, at * bare.pace, 0, 0)
      if not counted.has((row.service, row.hour)) and rng.below(4) > 0 { padded.counts.push(row) }
    }
  }

  now = bare.hour(random_hour(seed))
  expect Report(padded.catalog(), now) == Report(bare.catalog(), now)
  expect ledger(padded.catalog(), now) == ledger(bare.catalog(), now)
}

test "trimmed counts are refused just when they begin while a required task is open" (seed: u64) {
  var world = World.at_each_pace(seed)
  cut = world.hour(Int(seed % 100))
  world.counts.retain(each => each.hour >= cut)

  hours = world.counts.filter(each => each.good + each.bad > 0).map(each => each.hour)
  start = hours.min() else {
    expect world.catalog().accounts.size == 3
    return
  }

  open = world.records.tasks.filter(task => {
    task.required and task.opened_at < start and not (task.done_at is some(done) and done <= start)
  })

  _ = world.catalog() catch problem {
    message = problem.message()
    expect message.contains(format_time(start))
      and open.any(task => message.contains(" {task.id} "))
    return
  }

  expect open.is_empty()
}

// A service's first count with data stays, since its coverage is measured from there.
test "losing the data of hours without failures never improves a standing" (seed: u64) {
  world = World.at_each_pace(seed)
  var patchy = copy world, rng = random.new(seed), seen = Set<Text>()
  patchy.counts.retain(each => {
    if each.good + each.bad == 0 { return true }
    is_first = not seen.has(each.service)
    seen.add(each.service)
    is_first or each.bad > 0 or rng.below(8) > 0
  })

  now = world.hour(random_hour(seed))
  whole = services_at(world, now)
  for at, report in services_at(patchy, now) {
    expect report.standing.severity >= whole[at].standing.severity
  }
}

test "the earliest thaw comes true in the best case, and no worse future beats it" (seed: u64) {
  whole = World.at_each_pace(seed)
  now = (10 + Int(seed % recovery_hour)) * whole.pace
  var past = whole.known_at(hour(now)), rng = random.new(seed)
  for edit task in past.records.tasks {
    task.done_at = min(task.done_at else hour(now) + 1s, hour(now) + 1s)
  }

  for at, report in services_at(past, hour(now)) {
    thaw = report.thaw else continue
    start = hour(now) - report.service.policy.window_days * 24h
    recent = past.counts.filter(each => each.service == report.service.name and each.hour >= start)
    expect thaw.hourly_good == max(recent.map(each => each.good).max() else 0, 1)

    var best = copy past, worse = copy past
    for future in now..now + 48 * whole.pace {
      best.counts.push(count(report.service.name, future, thaw.hourly_good, 0))
      if rng.below(10) > 0 {
        good = thaw.hourly_good - rng.below(thaw.hourly_good / 4 + 1)
        worse.counts.push(count(report.service.name, future, good, rng.below(2)))
      }
    }

    expect services_at(best, thaw.earliest)[at].standing != :frozen
    for world in [best, worse] {
      changes = services_at(world, thaw.earliest - 1h)[at].history
      expect changes == report.history
    }
  }
}

test "each release has the model's standing and verdict" (seed: u64) {
  whole = World.at_each_pace(seed).with_releases(seed)
  world = each(whole, whole.with_retirements(seed))
  now = world.hour(each(random_hour(seed), last_hour))
  expect gate.rulings(world.catalog(), now) == model_rulings(world, now)
}

test "the gate gave each release its listed verdict, from what was known as it shipped" (
  seed: u64,
) {
  whole = World.at_each_pace(seed).with_releases(seed)
  world = each(whole, whole.with_retirements(seed))
  for Ruling { release, standing, verdict } in gate.rulings(
    world.catalog(),
    world.hour(quiet_hour),
  ) {
    (past, now) = (world.before(release, seed), release.shipped_at)
    task = if past.records.tasks.any(each => release.task == each.id) { release.task } else { none }
    proposal = Proposal { service: release.service, at: now, task, emergency: release.emergency }

    team = Report(past.catalog(), now).team(world.service(release.service).team)
    var holds = List<Hold>()
    for each in team.services.sorted_by(each => each.service.name[..]) {
      thaw = each.thaw else continue
      service = world.service(each.service.name)
      holds.push(:frozen(Freeze {
        service: service.name,
        earliest_thaw: thaw.earliest,
        has_recent_data: not model_is_stale(world, service.name, now),
        is_retired: service.retired_at is some(retired) and retired <= now,
      }))
    }

    if model_is_stale(world, release.service, now) { holds.push(:no_recent_data(release.service)) }
    expect team.standing == standing
    expect gate.decide(past.catalog(), proposal) == Decision { verdict, holds }
  }
}

test "marking a task done as its fix ships never makes a breach or uses a waiver" (seed: u64) {
  world = World.at_each_pace(seed).with_releases(seed)
  for turn, Ruling { release, verdict, .. } in gate.rulings(
    world.catalog(),
    world.hour(quiet_hour),
  ) {
    :fix(id) = verdict else continue
    var closed = copy world
    for edit task in closed.records.tasks {
      if task.id == id { task.done_at = release.shipped_at }
    }

    // On the hour, finishing the task may lift the freeze.
    ruling = gate.rulings(closed.catalog(), release.shipped_at)[turn]
    is_held =
      ruling.standing == :frozen or model_is_stale(world, release.service, release.shipped_at)
    expect ruling.verdict == if is_held { verdict } else { :clear }
  }
}

test "a service leaves when the model's does, with the model's history" (seed: u64) {
  world = World.at_each_pace(seed).with_retirements(seed)
  now = world.hour(random_hour(seed))
  var staying = List<(Service, List<Change>)>(), left = List<(Service, List<Change>)>()
  for service in world.records.services {
    history = model_history(world, service, now)
    has_left = model_has_left(service, history.last()?.standing else :caution, now)
    if has_left { left.push((service, history)) } else { staying.push((service, history)) }
  }

  expect services_at(world, now).map(each => (each.service, each.history)) == staying
  expect Report(world.catalog(), now).retirements.map(each => (each.service, each.history)) == left
}

test "retirements are refused just when a finding blames one for later failures" (seed: u64) {
  var world = World.at_each_pace(seed), rng = random.new(seed)

  // Trying every hour reaches both ends of each incident, and each side of each failure.
  position = rng.below(3)
  for at in 0..=last_hour {
    world.records.services[position].retired_at = world.hour(at)
    guilty = world.records.incidents.filter(
      incident => incident.findings.any(finding => model_blames_retired(world, incident, finding))
    )

    _ = world.catalog() catch problem {
      message = problem.message()
      expect message.contains(" {world.records.services[position].name} ")
        and guilty.any(incident => message.contains(" {incident.id} "))
      continue
    }

    expect guilty.is_empty()
  }
}

test "retiring a service changes no answer for an earlier time" (seed: u64) {
  world = World.at_each_pace(seed).with_releases(seed).with_retirements(seed)
  for position, service in world.records.services {
    retired_at = service.retired_at else continue
    (retired, kept) = (world.catalog(), world.keeping(position).catalog())
    for now in [retired_at - 1us, retired_at - (1 + Int(seed % 40)) * 1h] {
      expect render.standings(Report(retired, now)) == render.standings(Report(kept, now))
      expect render.history(Report(retired, now)) == render.history(Report(kept, now))
      expect gate.rulings(retired, now) == gate.rulings(kept, now)
      for each in world.records.services {
        proposal = Proposal { service: each.name, at: now }
        if each.retired_at is some(earlier) and earlier <= now {
          expect gate.decide(retired, proposal) fails gate.Retired { .. }
          expect gate.decide(kept, proposal) fails gate.Retired { .. }
        } else {
          expect gate.decide(retired, proposal) == gate.decide(kept, proposal)
        }
      }
    }
  }
}

fn printed_warnings(world: World, now: Moment) -> List<Text> {
  text = render.standings(Report(world.catalog(), now))
  text.lines().filter(line => is_warning(line)).map(line => "{line}").sorted()
}

test "retiring a service changes no charge, no warning and no other service" (seed: u64) {
  world = World.at_each_pace(seed).with_retirements(seed)
  now = world.hour(random_hour(seed))
  for position, service in world.records.services {
    if service.retired_at is none { continue }
    kept = world.keeping(position)
    expect ledger(world.catalog(), now) == ledger(kept.catalog(), now)
    expect printed_warnings(world, now) == printed_warnings(kept, now)
    expect services_at(world, now).filter(each => each.service.name != service.name)
      == services_at(kept, now).filter(each => each.service.name != service.name)
  }
}

test "the random retirements reach services that leave on time, leave late and stay frozen" {
  var on_time = 0, late = 0, staying = 0
  for seed in 0..50 {
    world = World(u64(seed)).with_retirements(u64(seed))
    for each in Report(world.catalog(), hour(last_hour)).retirements {
      if each.service.retired_at == each.left_at { on_time += 1 } else { late += 1 }
    }

    staying += services_at(world, hour(last_hour))
      .count(each => each.service.is_retired(hour(last_hour)))
  }

  expect on_time >= 10 and late >= 10 and staying >= 10
}

test "the random releases reach every verdict" {
  rulings = List
    .filled_by(50, seed => World(u64(seed)).with_releases(u64(seed)))
    .flat_map(world => gate.rulings(world.catalog(), hour(last_hour)))
  expect rulings.count(each => each.verdict is :clear and each.standing == :caution) >= 20
  expect rulings.count(each => each.verdict is :emergency) >= 20
  expect rulings.count(each => each.verdict is :fix(_)) >= 20
  expect rulings.count(each => each.verdict is :waived(_)) >= 20
  expect rulings.count(each => each.verdict is :blocked and each.standing == :frozen) >= 20
  expect rulings.count(each => each.verdict is :blocked and each.standing != :frozen) >= 5
}

test "the random worlds reach the cases that matter" {
  var thaws = 0, held_by_tasks = 0, moved = 0, exempt = 0
  for seed in 0..50 {
    world = World(u64(seed))
    for report in services_at(world, hour(recovery_hour)) {
      thaws += report.history[..max(report.history.size - 1, 0)].count(
        each => each.standing == :frozen
      )
      if report.thaw is some(thaw) and thaw.obstacles == [:tasks] { held_by_tasks += 1 }
    }

    for charge in ledger(world.catalog(), hour(recovery_hour)) {
      match charge.payer {
        :budget(name) => if name != charge.count.service { moved += 1 }
        :exemption(_) => exempt += 1
      }
    }
  }

  expect thaws >= 30 and held_by_tasks >= 3 and moved >= 20 and exempt >= 20
}

test "the slow worlds reach long windows, and charges that move after weeks" {
  var thaws = 0, moved_late = 0
  for seed in 0..50 {
    world = World.slow(u64(seed))
    for report in services_at(world, world.hour(recovery_hour)) {
      if report.service.policy.window_days > 28 and report.standing != :frozen {
        thaws += report.history.count(each => each.standing == :frozen)
      }
    }

    if world.pace <= 21 { continue }
    moved_late += world.counts.count(each => {
      each.bad > 0
        and model_payer(world, each, each.hour + 7 * 24h)
          != model_payer(world, each, each.hour + 21 * 24h)
    })
  }

  expect thaws >= 10 and moved_late >= 10
}
