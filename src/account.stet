// Files the records and counts by service. It refuses nothing.
part proofs/account

import ./catalog_spec { blames_on, is_complete, is_start, with_data }
import ./records { Count, Exemption, Finding, Incident, Name, Period, Records, Service, Task }

// A finding, together with the incident that it's about.
pub data Blame { incident: Name, period: Period, at_fault: Name, found_at: Moment }

// All that's recorded about one service. The incidents are in order of id, and each other list in
// order of time and then of id, so the order of the input can't affect a result.
pub data Account {
  service: Service,
  counts: List<Count> = [],  // a catalog keeps only those with data
  incidents: List<Incident> = [],
  blames: List<Blame> = [],
  exemptions: List<Exemption> = [],
  tasks: List<Task> = [],
}

// The accounts, and what was noticed in the one pass over the counts that filed them.
pub data Filing {
  accounts: Map<Text, Account>,  // in order of name
  start: Moment?,                // the earliest hour with data
  unknown_service: Name?,        // the first that has a count, but no account
}

// Like `is_in_order`, except that an hour may be counted twice.
pub spec fn Account.is_sorted(self) -> Bool {
  every j in 0..@counts.size {
    every i in 0..j { @counts[i].hour <= @counts[j].hour }
  }
    and every j in 0..@blames.size {
      every i in 0..j { @blames[i].found_at <= @blames[j].found_at }
    }
}

// No hour is counted twice, and the last finding is the latest.
pub spec fn Account.is_in_order(self) -> Bool {
  every j in 0..@counts.size {
    every i in 0..j { @counts[i].hour < @counts[j].hour }
  }
    and every j in 0..@blames.size {
      every i in 0..j { @blames[i].found_at <= @blames[j].found_at }
    }
}

pub spec fn Account.all_counts_have_data(self) -> Bool {
  every count in @counts { count.good > 0 or count.bad > 0 }
}

// Each incident, exemption and task has to name one of the services.
pub fn file_by_service(records: Records, take counts: List<Count>) -> Filing {
  proved require records.services.all_distinct(service => service.name)
  claim every service in records.services { result.accounts.get(service.name)?.service == service }
  claim is_start(result.start, old counts)
  claim if result.unknown_service is none {
    every count in old counts { result.accounts.has(count.service) }
  }

  claim every name, account in result.accounts {
    account.service.name == name
      and records.services.has(account.service)
      and is_complete(account, records, old counts)
      and account.is_sorted()
  }

  claim every name, account in result.accounts {
    every count in account.counts { count.service == name }
  }

  Records { services, incidents, exemptions, tasks, .. } = records
  var accounts = empty_accounts(services)
  for at, incident in incidents {
    invariant is_filed(accounts, services, incidents[..at], [], [], [])

    accounts[incident.service].add_incident(incident)
  }

  for at, exemption in exemptions {
    invariant is_filed(accounts, services, incidents, exemptions[..at], [], [])

    accounts[exemption.service].exemptions.push(exemption)
  }

  for at, task in tasks {
    invariant is_filed(accounts, services, incidents, exemptions, tasks[..at], [])

    accounts[task.service].tasks.push(task)
  }

  var start: Moment? = none, unknown_service: Name? = none
  for at, count in take counts {
    invariant is_filed(accounts, services, incidents, exemptions, tasks, (old counts)[..at])
    invariant is_start(start, (old counts)[..at])
    invariant if unknown_service is none {
      every each in (old counts)[..at] { accounts.has(each.service) }
    }

    if count.has_data() { start = min(start else count.hour, count.hour) }
    if edit accounts.get(count.service) is some(account) {
      account.counts.push(count)
    } else if unknown_service is none {
      unknown_service = count.service
    }
  }

  // Without this step, the proof takes a long search.
  proof filed_is_complete(accounts, records, old counts)
  prove every name, account in accounts {
    every count in account.counts { count.service == name }
  }

  for _, edit account in accounts { account.sort() }
  Filing { accounts, start, unknown_service }
}

fn empty_accounts(services: [Service]) -> Map<Text, Account> {
  claim if services.all_distinct(service => service.name) {
    is_filed(result, services, [], [], [], [])
  }

  by_name = services.sorted_by(service => service.name[..])
  Map.of(by_name, service => (service.name, Account { service }))
}

fn Account.add_incident(edit self, incident: Incident) {
  claim self == Account { ..old self, incidents: @incidents, blames: @blames }
  claim @incidents == old @incidents + [incident]
  claim @blames == old @blames + blames_on(incident, incident.service)

  @incidents.push(incident)
  for Finding { at_fault, found_at } in incident.findings {
    @blames.push(Blame { incident: incident.id, period: incident.period(), at_fault, found_at })
  }
}

fn Account.sort(edit self) {
  claim @is_sorted() and @service == old @service
  claim every count in @counts { (old @counts).has(count) }
  claim is_permutation(with_data(@counts), with_data(old @counts))
  claim is_permutation(@incidents, old @incidents) and is_permutation(@blames, old @blames)
  claim is_permutation(@exemptions, old @exemptions) and is_permutation(@tasks, old @tasks)

  // This follows from the claims above, but saves file_by_service a long search.
  claim every records: Records {
    every counts: List<Count> {
      if is_complete(old self, records, counts) { is_complete(self, records, counts) }
    }
  }

  @counts.sort_by(count => count.hour)
  @incidents.sort_by(incident => incident.id[..])
  @blames.sort_by(blame => (blame.found_at, blame.incident[..]))
  @exemptions.sort_by(exemption => (exemption.granted_at, exemption.id[..]))
  @tasks.sort_by(task => (task.opened_at, task.id[..]))
}

pub fn Account.drop_rows_without_data(edit self) {
  claim @all_counts_have_data() and self == Account { ..old self, counts: @counts }
  claim every count in @counts { (old @counts).has(count) }
  claim if (old self).is_in_order() { @is_in_order() }
  claim every records: Records {
    every counts: List<Count> {
      if is_complete(old self, records, counts) { is_complete(self, records, counts) }
    }
  }

  @counts.retain(count => count.has_data())
}
