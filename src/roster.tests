import ./helpers { hour }
import ./report { two_teams }

test "a later report knows where each team stood before" {
  report = Report(two_teams(), hour(99))
  latest = Roster(report)
  expect [0, 1, 25, 26, 30, 31, 64, 65].map(at => latest.standing_at("shop", hour(at)))
    == [:caution, :normal, :normal, :caution, :caution, :frozen, :frozen, :normal]
}
