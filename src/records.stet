// What the operations team supplies. Each record's own rules are tested as it's read, and
// catalog.stet tests how they fit together.
import csv
import json { Json }
import time
import ./budget { Policy, Tally }

pub type Name = Text where not it.is_blank(), "can't be blank"

// Counts are hourly, so a period that split an hour would need a guess at when its requests failed.
pub type Hour = Moment where it.micros() % 3_600_000_000 == 0, "must be on the hour, in UTC"

// A time that the replay stops at. A Moment reaches further, but there it would print wrongly, and
// at its very ends it has no next hour.
pub type Time = Moment where is_printable(it), "must be in the years 0 to 9999, in UTC"
pub type CountedHour = Hour where is_printable(it), "must be in the years 0 to 9999, in UTC"

const year_0 = Moment.from_seconds(-62_167_219_200)
const year_10_000 = Moment.from_seconds(253_402_300_800)

fn is_printable(moment: Moment) -> Bool { year_0 <= moment < year_10_000 }

// For claims: a window that ends at `end`.
pub spec data Span { end: Moment, length: Duration }

// Whether an hour has started by the span's end, and not before its start.
pub spec fn Span.has(self, hour: Moment) -> Bool { hour < @end and @end - hour <= @length }

// The requests that a service handled in the hour that starts at `hour`.
pub data Count { service: Name, hour: CountedHour, good: Tally, bad: Tally }

pub data Service { name: Name, team: Name, retired_at: CountedHour? = none, policy: Policy }

// A period in which a service failed. It has no `until` while it's still going on.
pub data Incident {
  id: Name,
  service: Name,
  from: Hour,
  until: Hour? = none,
  findings: List<Finding> = [],
}

// An incident's hours.
pub data Period { from: Hour, until: Hour? }

// A decision on whose fault an incident was.
pub data Finding { at_fault: Name, found_at: Time }

// Excuses a service's budget from the failures of a period.
pub data Exemption {
  id: Name,
  service: Name,
  from: Hour,
  until: Hour,
  granted_at: Time,
  reason: Name,
}

// Follow-up work. While a required task is open, its service can't leave a freeze.
pub data Task {
  id: Name,
  service: Name,
  title: Name,
  incident: Name? = none,
  required: Bool = true,
  opened_at: Moment,
  done_at: Moment? = none,
}

// A release that has shipped. `task` is the one that it was meant to mend.
pub data Release {
  id: Name,
  service: Name,
  shipped_at: Time,
  task: Name? = none,
  emergency: Bool = false,
}

// A team's leave to ship one release that's held.
pub data Waiver { id: Name, team: Name, granted_at: Time, expires_at: Time, reason: Name }

pub data Records {
  services: List<Service>,
  incidents: List<Incident> = [],
  exemptions: List<Exemption> = [],
  tasks: List<Task> = [],
  releases: List<Release> = [],
  waivers: List<Waiver> = [],
}

pub Count is csv.Csv
pub Records is Json

// Monitoring that's down may write zeros, so a row with no requests is an hour without data.
pub fn Count.has_data(self) -> Bool {
  claim result == (@good + @bad > 0)

  @good > 0 or @bad > 0
}

pub fn Service.is_retired(self, now: Moment) -> Bool {
  claim result == (@retired_at is some(retired) and retired <= now)

  now >= (@retired_at else return false)
}

pub fn Incident.period(self) -> Period { Period { from: @from, until: @until } }

pub fn Period.covers(self, hour: Moment) -> Bool {
  @from <= hour and hour < (@until else return true)
}

pub fn Period.overlaps(self, other: Period) -> Bool { @covers(other.from) or other.covers(@from) }

pub fn Exemption.covers(self, hour: Moment) -> Bool { @from <= hour < @until }

// This stops just before `done_at`, so that a freeze can lift then.
pub fn Task.holds_freeze(self, now: Moment) -> Bool {
  claim result == (@required and @opened_at <= now and not (@done_at is some(done) and done <= now))

  @required and @opened_at <= now and now < (@done_at else return true)
}

// This includes `done_at`, since a deploy may close the task that it's for.
pub fn Task.makes_fix(self, now: Moment) -> Bool {
  @opened_at <= now and now <= (@done_at else return true)
}

pub fn Waiver.is_in_force(self, now: Moment) -> Bool { @granted_at <= now < @expires_at }

// An unknown field is refused, since a misspelled threshold would silently take its default.
pub fn parse_records(text: Str) -> Records {
  json.decode_strict<Records>(text) catch e {
    if not e.path.ends_with(".policy.target") { fail e }

    // Target's own message can't say this, since 0.99999 is refused for its places first.
    fail json.Error { ..e, reason: "{e.reason}. It's a percentage, such as 99.9" }
  }
}

pub fn parse_counts(text: Str) -> List<Count> { csv.decode<Count>(text, ',') }

// As in 2027-01-01T05:00:00Z. An incident may start before the year 0, which `time.format` would
// print as that year's first moment.
pub fn format_time(moment: Moment) -> Text {
  text = if moment < year_0 { "{moment}" } else { time.format(moment) }
  text.replace(".000Z", "Z")
}
