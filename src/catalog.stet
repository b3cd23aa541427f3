// The records and counts, once refusals.stet has accepted them and account.stet has filed them.
import ./account { Account, file_by_service }
import ./catalog_spec {
  are_by_expiry, are_in_turn, blames_retired, has_one_spelling_per_team, has_service, is_complete,
  predates_counts,
}
import ./records { Count, Name, Records, Release, Task, Waiver }
import ./refusals

// Every service that a record names has an account here.
pub type Catalog {
  pub readonly accounts: Map<Text, Account>,
  pub readonly tasks: Map<Name, Task>,   // by id
  pub readonly releases: List<Release>,  // in order of time, and then of id
  pub readonly waivers: List<Waiver>,    // in order of expiry, and then of id
}
  claim every name, account in @accounts { account.service.name == name and account.is_in_order() }

  // The replay takes each count for an hour with data.
  claim every _, account in @accounts { account.all_counts_have_data() }

  claim every name, account in @accounts {
    every count in account.counts { count.service == name }
  }

  claim every _, account in @accounts { not blames_retired(account, @accounts) }
  claim every id, task in @tasks { task.id == id }
  claim are_in_turn(@releases) and are_by_expiry(@waivers)
  claim @waivers.all_distinct(waiver => waiver.id)

pub fn Catalog.new(records: Records, take counts: List<Count>) -> Catalog {
  // Nothing is lost, repeated or given to another service.
  claim if succeeds {
    every service in records.services { result.accounts.get(service.name)?.service == service }
  }

  claim if succeeds {
    every _, account in result.accounts {
      records.services.has(account.service) and is_complete(account, records, old counts)
    }
  }

  claim if succeeds {
    every count in old counts { result.accounts.has(count.service) }
  }

  claim if succeeds {
    is_permutation(result.releases, records.releases)
      and is_permutation(result.waivers, records.waivers)
      and every task in records.tasks { result.tasks.get(task.id) == task }
      and every _, task in result.tasks { records.tasks.has(task) }
  }

  // A record whose service is misspelled is never just skipped.
  claim if succeeds {
    every each in records.incidents { has_service(records, each.service) }
      and every each in records.exemptions { has_service(records, each.service) }
      and every each in records.tasks { has_service(records, each.service) }
  }

  // No team goes by two spellings, one of which could look free to ship while the other is frozen.
  claim if succeeds { has_one_spelling_per_team(records.services) }

  // Nothing has shipped for a service that was already retired.
  claim if succeeds {
    every release in records.releases {
      result.accounts.get(release.service) is some(account)
        and not account.service.is_retired(release.shipped_at)
    }
  }

  // No task may be holding a freeze that began before the counts do.
  claim if succeeds {
    every task in records.tasks { not predates_counts(task, old counts) }
  }

  refusals.check_before_filing(records)
  var filing = file_by_service(records, counts)
  refusals.check_after_filing(records, filing)

  // This comes after the refusals, since a row with no requests can still repeat an hour.
  for _, edit account in filing.accounts { account.drop_rows_without_data() }

  Catalog {
    accounts: filing.accounts,
    tasks: Map.of(records.tasks, task => (task.id, task)),
    releases: records.releases.sorted_by(release => (release.shipped_at, release.id[..])),
    waivers: records.waivers.sorted_by(waiver => (waiver.expires_at, waiver.id[..])),
  }
}

// `name` has to be one of this catalog's services.
pub fn Catalog.account(self, name: Str) -> read Account {
  @accounts.get(name) else panic("every service that a record names has an account")
}
