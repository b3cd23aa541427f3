import ./helpers { hour, service, traffic }
import ./records { Records }

fn two_teams() -> Catalog {
  Catalog(
    Records {
      services: [service("web"), service("db", "storage"), service("cart"), service("ads")],
    },
    traffic("web", 0, 99, [(30, 300)])
      + traffic("cart", 0, 99, [(40, 300)])
      + traffic("ads", 0, 99, [(25, 200)])
      + traffic("db", 0, 99),
  )
}

fn teams_at(at: Int) -> List<(Text, Standing, Hour?)> {
  Report(two_teams(), hour(at)).teams.map(team => (team.name, team.standing, team.earliest_thaw))
}

test "a team stands where its worst service does, and thaws with its last" {
  expect teams_at(25) == [("shop", :normal, none), ("storage", :normal, none)]
  expect teams_at(26) == [("shop", :caution, none), ("storage", :normal, none)]
  expect teams_at(31) == [("shop", :frozen, hour(55)), ("storage", :normal, none)]
  expect teams_at(41)[0] == ("shop", :frozen, hour(65))
  expect teams_at(64)[0] == ("shop", :frozen, hour(65))
  expect teams_at(65)[0] == ("shop", :normal, none)
}

test "an hour that hasn't ended isn't judged" {
  expect Report(two_teams(), hour(31) - 1s) == Report(two_teams(), hour(30))
}

test "with no services there are no teams" {
  expect Report(Catalog(Records { services: [] }, []), hour(0)).teams.is_empty()
}
