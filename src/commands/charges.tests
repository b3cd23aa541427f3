// Runs `charges` through the real main, on a simulated machine.
import server/scenarios
import ../helpers { count, traffic }
import ../main {
  output_of, service_json, with_demo, with_empty_disk, write_inputs, write_retirements,
}

test "charges names one payer for each hour's failures" with scenarios {
  with_demo(() => {
    expect output_of("charges", "2027-01-07T00:00:00Z") == """
      service,hour,failed,budget,exemption,incident
      checkout,2027-01-04T20:00:00Z,9,checkout,,
      checkout,2027-01-05T14:00:00Z,320,database,,INC-1
      checkout,2027-01-05T15:00:00Z,410,database,,INC-1
      database,2027-01-04T10:00:00Z,12,database,,
      search,2027-01-05T02:00:00Z,2000,,EX-1,
      search,2027-01-06T09:00:00Z,600,search,,

      """

    // The finding of 09:40 takes effect at 10:00, as it does for the standings.
    expect output_of("charges", "2027-01-06T09:50:00Z").contains(",320,checkout,,\n")
  })
}

test "the exemption that's charged is the first granted to the service at fault" with scenarios {
  with_empty_disk(() => {
    lists = `
      "incidents": [{"id": "INC-1", "service": "web",
        "from": "2027-01-01T01:00:00Z", "until": "2027-01-01T03:00:00Z",
        "findings": [{"at_fault": "db", "found_at": "2027-01-01T03:00:00Z"}]}],
      "exemptions": [
        {"id": "EX-1", "service": "web", "reason": "Planned move",
          "from": "2027-01-01T00:00:00Z", "until": "2027-01-01T03:00:00Z",
          "granted_at": "2027-01-01T02:00:00Z"},
        {"id": "EX-2", "service": "web", "reason": "Planned move",
          "from": "2027-01-01T00:00:00Z", "until": "2027-01-01T01:00:00Z",
          "granted_at": "2027-01-01T01:00:00Z"},
        {"id": "EX-3", "service": "db", "reason": "Planned move",
          "from": "2027-01-01T02:00:00Z", "until": "2027-01-01T03:00:00Z",
          "granted_at": "2027-01-01T00:00:00Z"},
        {"id": "EX-4", "service": "web", "reason": "Planned move",
          "from": "2027-01-01T03:00:00Z", "until": "2027-01-01T04:00:00Z",
          "granted_at": "2027-01-01T04:15:00Z"}
      ]
      `
    counts =
      List.filled_by(4, at => count("web", at, 995 - at, 5 + at)) + traffic("db", 0, 4, good: 1000)
    write_inputs([service_json("web"), service_json("db", "platform")], counts, lists)
    expect output_of("charges", "2027-01-01T04:30:00Z") == """
      service,hour,failed,budget,exemption,incident
      web,2027-01-01T00:00:00Z,5,,EX-2,
      web,2027-01-01T01:00:00Z,6,db,,INC-1
      web,2027-01-01T02:00:00Z,7,,EX-3,INC-1
      web,2027-01-01T03:00:00Z,8,web,,

      """
  })
}

test "a retired service keeps its charges, and may have stray counts" with scenarios {
  with_empty_disk(() => {
    write_retirements(2, [count("old", 2, 5, 0)])
    expect output_of("charges", "2027-01-01T03:00:00Z") == """
      service,hour,failed,budget,exemption,incident
      fax,2027-01-01T00:00:00Z,1,fax,,
      old,2027-01-01T01:00:00Z,16,old,,

      """
  })
}

test "a retired service may be blamed for earlier failures, and for its own" with scenarios {
  with_empty_disk(() => {
    incidents = `
      "incidents": [
        {"id": "INC-1", "service": "web", "from": "2027-01-01T01:00:00Z",
          "findings": [{"at_fault": "old", "found_at": "2027-01-01T03:00:00Z"}]},
        {"id": "INC-2", "service": "old",
          "from": "2027-01-01T02:00:00Z", "until": "2027-01-01T03:00:00Z",
          "findings": [{"at_fault": "old", "found_at": "2027-01-01T03:00:00Z"}]}
      ]
      `
    counts = [count("web", 0, 1000, 0), count("web", 1, 900, 100), count("old", 2, 0, 7)]
      + traffic("web", 2, 4, good: 1000)
      + traffic("old", 0, 2, good: 1000)
    services = [service_json("web"), service_json("old", retired_at: 2, target: "1.0001")]
    write_inputs(services, counts, incidents)
    expect output_of("charges", "2027-01-01T04:00:00Z") == """
      service,hour,failed,budget,exemption,incident
      old,2027-01-01T02:00:00Z,7,old,,INC-2
      web,2027-01-01T01:00:00Z,100,old,,INC-1

      """
  })
}

test "a later finding may give a retired service back its own failures" with scenarios {
  with_empty_disk(() => {
    incidents = `
      "incidents": [{"id": "INC-1", "service": "old",
        "from": "2027-01-01T01:00:00Z", "until": "2027-01-01T02:00:00Z",
        "findings": [{"at_fault": "web", "found_at": "2027-01-01T02:00:00Z"},
          {"at_fault": "old", "found_at": "2027-01-01T03:00:00Z"}]}]
      `
    counts = traffic("web", 0, 3, good: 1000) + [count("old", 0, 1000, 0), count("old", 1, 0, 7)]
    write_inputs([service_json("web"), service_json("old", retired_at: 1)], counts, incidents)
    expect output_of("charges", "2027-01-01T03:00:00Z") == """
      service,hour,failed,budget,exemption,incident
      old,2027-01-01T01:00:00Z,7,old,,INC-1

      """
  })
}
