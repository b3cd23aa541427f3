{
  "services": [
    {"name": "checkout", "team": "shop", "policy": {"target": 99.9, "window_days": 2}},
    {"name": "search", "team": "discovery", "policy": {"target": 99.5, "window_days": 2}},
    {"name": "database", "team": "platform", "policy": {"target": 99.95, "window_days": 2}}
  ],
  "incidents": [
    {
      "id": "INC-1",
      "service": "checkout",
      "from": "2027-01-05T14:00:00Z",
      "until": "2027-01-05T16:00:00Z",
      "findings": [{"at_fault": "database", "found_at": "2027-01-06T09:40:00Z"}]
    }
  ],
  "exemptions": [
    {
      "id": "EX-1",
      "service": "search",
      "from": "2027-01-05T02:00:00Z",
      "until": "2027-01-05T03:00:00Z",
      "granted_at": "2027-01-04T11:00:00Z",
      "reason": "Planned rebuild of the index"
    }
  ],
  "tasks": [
    {
      "id": "T-1",
      "service": "checkout",
      "incident": "INC-1",
      "title": "Write the postmortem",
      "opened_at": "2027-01-05T16:30:00Z",
      "done_at": "2027-01-06T12:15:00Z"
    },
    {
      "id": "T-2",
      "service": "database",
      "incident": "INC-1",
      "title": "Alert on replica lag",
      "opened_at": "2027-01-06T09:45:00Z"
    }
  ]
}
