{
  "batteries": [
    {"name": "left", "watt_hours": 100, "poll": "poll-left"},
    {"name": "right", "watt_hours": 100, "other_watts": 20, "poll": "poll-right"}
  ],
  "machines": [
    {"name": "web", "watts": 200, "stop_seconds": 20, "batteries": ["left"], "needs": ["db"],
     "stop": "stop-web", "force_off": "force-web", "start": "start-web"},
    {"name": "db", "watts": 200, "stop_seconds": 60, "batteries": ["left", "right"],
     "needs": ["nas"], "stop": "stop-db", "force_off": "force-db", "start": "start-db"},
    {"name": "nas", "watts": 100, "stop_seconds": 40, "batteries": ["left", "right"],
     "stop": "stop-nas", "force_off": "force-nas", "start": "start-nas"},
    {"name": "build", "watts": 300, "importance": "minor", "stop_seconds": 10,
     "batteries": ["right"],
     "stop": "stop-build", "force_off": "force-build", "start": "start-build"}
  ]
}
