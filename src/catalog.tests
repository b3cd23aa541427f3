import ./helpers { count, release, service, task, waiver }

pub fn web_and_db() -> Records { Records { services: [service("web"), service("db")] } }

pub fn with_tasks(take tasks: List<Task>) -> Catalog {
  Catalog(Records { ..web_and_db(), tasks }, [])
}

pub fn with_releases(take releases: List<Release>) -> Catalog {
  Catalog(Records { ..web_and_db(), releases }, [])
}

pub fn with_waivers(take waivers: List<Waiver>) -> Catalog {
  Catalog(Records { ..web_and_db(), waivers }, [])
}

test "counts are filed by service, in order of time" {
  catalog =
    Catalog(web_and_db(), [count("web", 5, 1, 0), count("db", 5, 2, 0), count("web", 1, 3, 0)])
  expect catalog.accounts.keys() == ["db", "web"]
  expect catalog.accounts["web"].counts == [count("web", 1, 3, 0), count("web", 5, 1, 0)]
}

test "tasks that are opened together are filed by id" {
  tasks: List<Task> = [task("C", "web", 1), task("A", "web", 2), task("B", "web", 2)]
  expect with_tasks(each(tasks, tasks.reversed())).accounts["web"].tasks == tasks
}

test "releases are filed by time and waivers by expiry, and then by id as text" {
  releases: List<Release> = [
    release("Z", "web", 1),
    release("R-10", "web", 2),
    release("R-9", "db", 2),
  ]
  expect with_releases(each(releases, releases.reversed())).releases == releases

  waivers: List<Waiver> = [
    waiver("Z", "shop", 2, 3),
    waiver("W-10", "shop", 1, 4),
    waiver("W-9", "shop", 0, 4),
  ]
  expect with_waivers(each(waivers, waivers.reversed())).waivers == waivers
}
