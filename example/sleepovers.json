{
  "day_starts": "04:00",
  "places": ["home", "office", "friend"],
  "activities": {
    "sleep": ["home", "friend"],
    "eat": ["home", "office", "friend"],
    "tv": ["home", "friend"],
    "work": ["office"]
  },
  "travel_activities": ["bus"],
  "travel_minutes": {
    "home": { "office": 30, "friend": 20 },
    "office": { "friend": 30 }
  },
  "usual_places": { "sleep": "home" }
}
