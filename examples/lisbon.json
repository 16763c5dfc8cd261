{
  "queues": [
    {
      "name": "Airline Dutch", "client": "Airline", "language": "nl", "training": ["fares"],
      "promise": {"percent": 80, "within_seconds": 20, "penalty_per_call": 12},
      "handling_seconds": 240,
      "forecast": {"09:00": {"calls": 4}, "09:30": {"calls": 9}}
    },
    {
      "name": "Bank Dutch", "client": "Bank", "language": "nl", "training": ["banking"],
      "promise": {"percent": 80, "within_seconds": 30, "penalty_per_call": 5},
      "handling_seconds": 300, "minimum_agents": 1,
      "forecast": {"09:00": {"calls": 1}, "09:30": {"calls": 2.5, "handling_seconds": 360}}
    },
    {
      "name": "Shop Dutch", "client": "Shop", "language": "nl", "training": [],
      "promise": {"percent": 70, "within_seconds": 60, "penalty_per_call": 1.5},
      "handling_seconds": 180,
      "forecast": {"09:30": {"calls": 3}}
    },
    {
      "name": "Shop English", "client": "Shop", "language": "en", "training": [],
      "promise": {"percent": 80, "within_seconds": 20, "penalty_per_call": 8},
      "handling_seconds": 180,
      "forecast": {"09:00": {"calls": 12}, "09:30": {"calls": 11}}
    }
  ],
  "agents": [
    {"name": "Anouk", "languages": ["nl", "en"], "training": ["fares", "banking"],
      "shifts": [{"from": "08:00", "to": "16:00"}]},
    {"name": "Bram", "languages": ["nl", "en"], "training": ["fares"],
      "shifts": [{"from": "08:00", "to": "16:00"}]},
    {"name": "Carla", "languages": ["nl", "pt"], "training": ["fares", "banking"],
      "shifts": [{"from": "09:00", "to": "17:00"}]},
    {"name": "Duarte", "languages": ["pt", "en", "es"],
      "shifts": [{"from": "09:00", "to": "17:00"}]},
    {"name": "Inês", "languages": ["pt", "en", "fr"], "dedicated_to": "Shop",
      "shifts": [{"from": "09:00", "to": "13:00"}, {"from": "14:00", "to": "18:00"}]},
    {"name": "João", "languages": ["pt", "en"], "training": ["banking"], "dedicated_to": "Bank",
      "shifts": [{"from": "09:00", "to": "17:00"}]},
    {"name": "Marta", "languages": ["pt", "en", "de"],
      "shifts": [{"from": "09:00", "to": "17:00"}]}
  ]
}
