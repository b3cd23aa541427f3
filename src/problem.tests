import ./helpers { hour }

test "a problem says what to mend" {
  expect Problem.duplicate_count("web", hour(5)).message()
    == "web has two counts for 2027-01-01T05:00:00Z"
  expect Problem.duplicate(:task, "T").message() == "task T is recorded twice"
  expect Problem.out_of_order(:task, "T").message() == "the times of task T are out of order"
  expect Problem.conflicting_findings("I", "J").message()
    == "findings of I and J blame different services for one hour, at the same time"
}
