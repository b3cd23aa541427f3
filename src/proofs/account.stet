// Why filing loses nothing.
part of account

// What the accounts hold, before they're sorted, once these records have been filed.
spec fn is_filed(
  accounts: Map<Text, Account>,
  services: [Service],
  incidents: [Incident],
  exemptions: [Exemption],
  tasks: [Task],
  counts: [Count],
) -> Bool {
  every service in services {
    accounts.get(service.name) is some(account) and account.service == service
  }
    and every name, account in accounts {
      account.service.name == name
        and services.has(account.service)
        and account.incidents == incidents.filter(each => each.service == name)
        and account.blames == incidents.flat_map(each => blames_on(each, name))
        and account.exemptions == exemptions.filter(each => each.service == name)
        and account.tasks == tasks.filter(each => each.service == name)
        and account.counts == counts.filter(each => each.service == name)
    }
}

proof fn filed_is_complete(accounts: Map<Text, Account>, records: Records, counts: [Count]) {
  require is_filed(
    accounts, records.services, records.incidents, records.exemptions, records.tasks, counts,
  )
  claim every _, account in accounts { is_complete(account, records, counts) }
}
