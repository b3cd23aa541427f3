// Compares the library with a slow model, which works each hour out afresh from the raw records and
// calls none of the library's rules.
import random
import ./budget { Usage }
import ./charges { Payer, ledger }
import ./gate { Decision, Freeze, Hold, Proposal, Ruling, Verdict }
import ./helpers { hour }
import ./records { Count, Finding, Incident, Release, Service, format_time }
import ./render
import ./replay { Change }
import ./report { Report }
import ./standing { Standing }
import ./worlds { World, last_hour, quiet_hour, random_hour, services_at }

pub fn model_payer(world: World, failed: Count, now: Moment) -> Payer {
  var latest: Finding? = none
  for incident in world.records.incidents {
    if incident.service != failed.service or failed.hour < incident.from { continue }
    if incident.until is some(until) and failed.hour >= until { continue }
    for finding in incident.findings {
      if finding.found_at > now { continue }
      if latest is some(other) and other.found_at > finding.found_at { continue }
      latest = finding
    }
  }

  at_fault = latest?.at_fault else failed.service
  exemptions = world.records.exemptions.filter(each => {
    each.service == at_fault and each.granted_at <= now and each.from <= failed.hour < each.until
  })

  first = exemptions.min_by(each => (each.granted_at, each.id[..])) else return :budget(at_fault)
  :exemption(first.id)
}

pub fn model_window_hours(service: Service) -> Int { service.policy.window_days * 24 }

fn model_usage(world: World, service: Service, now: Moment) -> Usage {
  start = now - model_window_hours(service) * 1h
  var usage = Usage {}
  for each in world.counts {
    if each.hour >= now or each.good + each.bad == 0 { continue }
    if each.service == service.name {
      usage.hours_watched = max(usage.hours_watched, (now - max(each.hour, start)) / 1h)
    }

    if each.hour < start { continue }
    if each.bad > 0 and model_payer(world, each, now) == :budget(service.name) {
      usage.spent += each.bad
    }

    if each.service == service.name {
      usage.good += each.good
      usage.hours_with_data += 1
      if each.hour == now - 1h { usage.has_latest_hour = true }
    }
  }

  usage
}

fn model_standing(
  world: World,
  service: Service,
  before: Standing,
  usage: Usage,
  now: Moment,
) -> Standing {
  policy = service.policy

  // Both are in millionths of a request.
  spent = usage.spent * 1_000_000
  allowance = (usage.good + usage.spent) * (1_000_000 - policy.target.units)
  is_covered = usage.hours_with_data > 0
    and 100 * usage.hours_with_data >= policy.min_coverage * usage.hours_watched
  are_tasks_done = world.records.tasks.all(task => {
    task.service != service.name
      or not task.required
      or task.opened_at > now
      or (task.done_at is some(done) and done <= now)
  })

  may_thaw = 100 * spent < policy.exit_below * allowance and is_covered and are_tasks_done

  earned: Standing = if spent > allowance or (before == :frozen and not may_thaw) {
    :frozen
  } else if 100 * spent > policy.caution_above * allowance or not is_covered {
    :caution
  } else {
    :normal
  }

  if not usage.has_latest_hour and Int(earned) < Int(before) { before } else { earned }
}

fn model_has_left(service: Service, standing: Standing, now: Moment) -> Bool {
  service.retired_at is some(retired) and retired <= now and standing != :frozen
}

// Whether a finding blames another service for failures from its `retired_at` on.
pub fn model_blames_retired(world: World, incident: Incident, finding: Finding) -> Bool {
  blamed = world.service(finding.at_fault)
  retired_at = blamed.retired_at else return false
  blamed.name != incident.service and world.counts.any(each => {
    each.service == incident.service
      and each.bad > 0
      and each.hour >= retired_at
      and each.hour >= incident.from
      and not (incident.until is some(until) and each.hour >= until)
  })
}

fn model_history(world: World, service: Service, end: Moment) -> List<Change> {
  var history = List<Change>(), before = Standing.caution
  for at in 0..=(end - hour(0)) / 1h {
    if model_has_left(service, before, hour(at - 1)) { break }
    usage = model_usage(world, service, hour(at))
    standing = model_standing(world, service, before, usage, hour(at))
    if standing != before { history.push(Change { at: hour(at), standing, usage }) }
    before = standing
  }

  history
}

// What `standing` has to say of a team's incidents.
fn model_warnings(world: World, team: Str, now: Moment) -> List<Text> {
  var lines = List<Text>()
  for incident in world.records.incidents.sorted_by(each => (each.service[..], each.id[..])) {
    service = world.service(incident.service)
    if service.team != team { continue }

    counted = Set.of(
      world.counts
        .filter(each => each.service == service.name and each.good + each.bad > 0)
        .map(each => each.hour)
    )
    var missing = 0
    for age in 1..=model_window_hours(service) {
      at = now - age * 1h
      if at < incident.from or (incident.until is some(until) and at >= until) { continue }
      if not counted.has(at) { missing += 1 }
    }

    if missing > 0 {
      hours = if missing == 1 { "1 hour" } else { "{missing.with_commas()} hours" }
      lines.push("  {service.name} has no data for {hours} of {incident.id}.")
    }

    if incident.from <= now and not (incident.until is some(until) and until <= now) {
      lines.push("  {service.name} has had {incident.id} open since {format_time(incident.from)}.")
    }
  }

  lines
}

pub fn model_is_stale(world: World, name: Str, now: Moment) -> Bool {
  end = now.round_down(1h)
  start = end - world.service(name).policy.stale_after * 1h
  not world.counts.any(
    each => each.service == name and each.good + each.bad > 0 and start <= each.hour < end
  )
}

fn model_verdict(world: World, release: Release, standing: Standing, earlier: [Ruling]) -> Verdict {
  (team, now) = (world.service(release.service).team, release.shipped_at)
  if standing != :frozen and not model_is_stale(world, release.service, now) { return :clear }
  if release.emergency { return :emergency }
  for task in world.records.tasks {
    if release.task != task.id or world.service(task.service).team != team { continue }
    if task.opened_at <= now and not (task.done_at is some(done) and done < now) {
      return :fix(task.id)
    }
  }

  usable = world.records.waivers.filter(each => {
    each.team == team
      and each.granted_at <= now < each.expires_at
      and not earlier.any(ruling => ruling.verdict == :waived(each.id))
  })

  first = usable.min_by(each => (each.expires_at, each.id[..])) else return :blocked
  :waived(first.id)
}

fn model_rulings(world: World, now: Moment) -> List<Ruling> {
  histories = world.records.services.map(each => (each, model_history(world, each, now)))
  var rulings = List<Ruling>()
  for release in world.records.releases.sorted_by(each => (each.shipped_at, each.id[..])) {
    if release.shipped_at > now { continue }

    var standing = Standing.normal
    for (service, history) in histories {
      if service.team != world.service(release.service).team { continue }
      own = history.last_where(change => change.at <= release.shipped_at)?.standing else :caution
      if model_has_left(service, own, release.shipped_at) { continue }
      if Int(own) > Int(standing) { standing = own }
    }

    verdict = model_verdict(world, release, standing, rulings)
    rulings.push(Ruling { release, standing, verdict })
  }

  rulings
}

pub fn is_warning(line: Str) -> Bool {
  line.contains(" has no data ") or line.contains(" open since ")
}

test "each service's history and spending match the model" (seed: u64) {
  world = World.at_each_pace(seed)
  end = world.hour(each(random_hour(seed), last_hour))
  reports = services_at(world, end)
  expect reports.map(report => report.service) == world.records.services
  for report in reports {
    expect report.history == model_history(world, report.service, end)
    expect report.usage == model_usage(world, report.service, end)
  }
}

test "each team's lines end with the model's warnings, and have no others" (seed: u64) {
  world = World.at_each_pace(seed)
  now = hour(Int(seed % 100) * world.pace + Int(seed / 100 % 100) % world.pace)
  for part in render.standings(Report(world.catalog(), now)).split_text("\nTeam ").list()[1..] {
    (team, _) = part.cut(':')
    lines = part.lines()
    start = lines.find_where(line => is_warning(line)) else lines.size
    expect lines[start..].join("\n") == model_warnings(world, team, now).join("\n")
  }
}

test "the ledger has each failure once, with the model's payer" (seed: u64) {
  world = World.at_each_pace(seed)
  now = world.hour(random_hour(seed))
  failed = world.counts.filter(each => each.bad > 0 and each.hour < now)
  expect ledger(world.catalog(), now).map(charge => (charge.count, charge.payer))
    == failed.map(each => (each, model_payer(world, each, now)))
}

test "each release has the model's standing and verdict" (seed: u64) {
  whole = World.at_each_pace(seed).with_releases(seed)
  world = each(whole, whole.with_retirements(seed))
  now = world.hour(each(random_hour(seed), last_hour))
  expect gate.rulings(world.catalog(), now) == model_rulings(world, now)
}

test "the gate gave each release its listed verdict, from what was known as it shipped" (
  seed: u64,
) {
  whole = World.at_each_pace(seed).with_releases(seed)
  world = each(whole, whole.with_retirements(seed))
  for Ruling { release, standing, verdict } in gate.rulings(
    world.catalog(),
    world.hour(quiet_hour),
  ) {
    (past, now) = (world.before(release, seed), release.shipped_at)
    task = if past.records.tasks.any(each => release.task == each.id) { release.task } else { none }
    proposal = Proposal { service: release.service, at: now, task, emergency: release.emergency }

    team = Report(past.catalog(), now).team(world.service(release.service).team)
    var holds = List<Hold>()
    for each in team.services.sorted_by(each => each.service.name[..]) {
      thaw = each.thaw else continue
      service = world.service(each.service.name)
      holds.push(:frozen(Freeze {
        service: service.name,
        earliest_thaw: thaw.earliest,
        has_recent_data: not model_is_stale(world, service.name, now),
        is_retired: service.retired_at is some(retired) and retired <= now,
      }))
    }

    if model_is_stale(world, release.service, now) { holds.push(:no_recent_data(release.service)) }
    expect team.standing == standing
    expect gate.decide(past.catalog(), proposal) == Decision { verdict, holds }
  }
}

test "a service leaves when the model's does, with the model's history" (seed: u64) {
  world = World.at_each_pace(seed).with_retirements(seed)
  now = world.hour(random_hour(seed))
  var staying = List<(Service, List<Change>)>(), left = List<(Service, List<Change>)>()
  for service in world.records.services {
    history = model_history(world, service, now)
    has_left = model_has_left(service, history.last()?.standing else :caution, now)
    if has_left { left.push((service, history)) } else { staying.push((service, history)) }
  }

  expect services_at(world, now).map(each => (each.service, each.history)) == staying
  expect Report(world.catalog(), now).retirements.map(each => (each.service, each.history)) == left
}

test "retirements are refused just when a finding blames one for later failures" (seed: u64) {
  var world = World.at_each_pace(seed), rng = random.new(seed)

  // Trying every hour reaches both ends of each incident, and each side of each failure.
  position = rng.below(3)
  for at in 0..=last_hour {
    world.records.services[position].retired_at = world.hour(at)
    guilty = world.records.incidents.filter(
      incident => incident.findings.any(finding => model_blames_retired(world, incident, finding))
    )

    _ = world.catalog() catch problem {
      message = problem.message()
      expect message.contains(" {world.records.services[position].name} ")
        and guilty.any(incident => message.contains(" {incident.id} "))
      continue
    }

    expect guilty.is_empty()
  }
}
