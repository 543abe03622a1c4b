{
  "poll_seconds": 0.25,
  "margin_seconds": 1,
  "settle_seconds": 2,
  "shed_normal_at_percent": 50,
  "batteries": [
    {"name": "left", "watt_hours": 1, "poll": "sh demo/closet.sh poll left"},
    {"name": "right", "watt_hours": 1, "poll": "sh demo/closet.sh poll right"}
  ],
  "machines": [
    {
      "name": "nas", "watts": 60, "stop_seconds": 2, "batteries": ["left", "right"],
      "stop": "sh demo/closet.sh stop nas",
      "force_off": "sh demo/closet.sh force_off nas",
      "start": "sh demo/closet.sh start nas"
    },
    {
      "name": "db", "watts": 100, "importance": "vital", "stop_seconds": 2,
      "batteries": ["left", "right"], "needs": ["nas"],
      "stop": "sh demo/closet.sh stop db",
      "force_off": "sh demo/closet.sh force_off db",
      "start": "sh demo/closet.sh start db"
    },
    {
      "name": "web", "watts": 100, "stop_seconds": 1, "batteries": ["left"], "needs": ["db"],
      "stop": "sh demo/closet.sh stop web",
      "force_off": "sh demo/closet.sh force_off web",
      "start": "sh demo/closet.sh start web"
    },
    {
      "name": "build", "watts": 150, "importance": "minor", "stop_seconds": 1,
      "batteries": ["right"],
      "stop": "sh demo/closet.sh stop build",
      "force_off": "sh demo/closet.sh force_off build",
      "start": "sh demo/closet.sh start build"
    }
  ]
}
