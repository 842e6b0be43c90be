{
  "day_starts": "04:00",
  "places": ["home", "garden", "office", "shop"],
  "activities": {
    "sleep": ["home"],
    "eat": ["home", "garden", "office"],
    "work": ["office"],
    "shopping": ["shop"],
    "leisure": ["home", "garden"]
  },
  "travel_activities": ["walk", "bus"],
  "travel_minutes": {
    "home": { "office": 30, "shop": 10 },
    "garden": { "office": 30, "shop": 10 },
    "office": { "shop": 20 }
  }
}
