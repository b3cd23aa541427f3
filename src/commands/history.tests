// Runs `history` through the real main, on a simulated machine.
import server/scenarios
import ../helpers { count, traffic }
import ../main {
  output_of, service_json, with_demo, with_empty_disk, write_inputs, write_retirements,
}

test "history shows the freeze moving, and checkout waiting for its postmortem" with scenarios {
  with_demo(() => {
    expect output_of("history", "2027-01-07T00:00:00Z") == """
      time                  service   standing  allowance  spent    used  hours with data
      2027-01-04T01:00:00Z  checkout  normal          6.0      0    0.0%              1/1
      2027-01-04T01:00:00Z  database  normal          7.5      0    0.0%              1/1
      2027-01-04T01:00:00Z  search    normal         11.2      0    0.0%              1/1
      2027-01-05T15:00:00Z  checkout  frozen        310.0    329  106.2%            39/39
      2027-01-06T10:00:00Z  database  frozen        480.3    742  154.5%            48/48
      2027-01-06T10:00:00Z  search    caution       710.0    600   84.6%            48/48
      2027-01-06T13:00:00Z  checkout  normal        383.2      9    2.4%            48/48

      """
  })
}

test "a row of zeros isn't a service's first count" with scenarios {
  with_empty_disk(() => {
    counts = traffic("web", 0, 2, good: 0)
      + [count("web", 2, 1000, 0), count("web", 3, 0, 0), count("web", 4, 1000, 0)]
    write_inputs([service_json("web")], counts)
    expect output_of("history", "2027-01-01T05:00:00Z") == """
      time                  service  standing  allowance  spent  used  hours with data
      2027-01-01T03:00:00Z  web      normal         10.0      0  0.0%              1/1
      2027-01-01T04:00:00Z  web      caution        10.0      0  0.0%              1/2

      """
  })
}

test "a retired service's history ends with its last hour" with scenarios {
  with_empty_disk(() => {
    write_retirements(2)
    expect output_of("history", "2027-01-01T03:00:00Z") == """
      time                  service  standing  allowance  spent   used  hours with data
      2027-01-01T01:00:00Z  fax      normal         10.0      1  10.0%              1/1
      2027-01-01T01:00:00Z  old      normal         10.0      0   0.0%              1/1
      2027-01-01T01:00:00Z  web      normal         10.0      0   0.0%              1/1
      2027-01-01T02:00:00Z  old      caution        20.0     16  80.0%              2/2

      """
  })
}

test "the history of a service that's retired while frozen ends with its thaw" with scenarios {
  with_empty_disk(() => {
    tasks = `
      "tasks": [{"id": "T-1", "service": "web", "title": "Write the postmortem",
        "opened_at": "2027-01-01T01:30:00Z", "done_at": "2027-01-01T05:15:00Z"}]
      `
    counts = [count("web", 0, 985, 15)]
      + traffic("web", 1, 7, good: 1000)
      + [count("old", 0, 985, 15)]
      + traffic("old", 1, 5, good: 1000)
      + [count("old", 5, 0, 500), count("old", 6, 1000, 0)]
    write_inputs([service_json("web"), service_json("old", retired_at: 2)], counts, tasks)
    expect output_of("history", "2027-01-01T07:00:00Z") == """
      time                  service  standing  allowance  spent    used  hours with data
      2027-01-01T01:00:00Z  old      frozen         10.0     15  150.0%              1/1
      2027-01-01T01:00:00Z  web      frozen         10.0     15  150.0%              1/1
      2027-01-01T04:00:00Z  old      normal         40.0     15   37.5%              4/4
      2027-01-01T06:00:00Z  web      normal         60.0     15   25.0%              6/6

      """
  })
}
