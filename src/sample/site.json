{
  "name": "Made-up hillside above the coast road",
  "markers": [
    {"name": "Scarp 1", "east_m": 0, "north_m": 120},
    {"name": "Scarp 2", "east_m": 30, "north_m": 110},
    {"name": "Scarp 3", "east_m": 65, "north_m": 100},
    {"name": "Gully 1", "east_m": 110, "north_m": 85},
    {"name": "Gully 2", "east_m": 120, "north_m": 50},
    {"name": "Wall 1", "east_m": 10, "north_m": 10},
    {"name": "Wall 2", "east_m": 50, "north_m": 10},
    {"name": "Culvert", "east_m": 125, "north_m": 5},
    {"name": "Prism 1", "east_m": 15, "north_m": 140, "instrument": "prism"}
  ],
  "levels": [
    {"name": "Watch", "mm_per_day": 3},
    {"name": "Alert", "mm_per_day": 8},
    {"name": "Close road", "mm_per_day": 25}
  ],
  "rules": {"rising_readings": 4, "silent_after": "12h"},
  "instruments": {
    "prism": {"scatter_mm": 3, "smoothing": "24h", "confirm_within": "2h",
              "noise_mm_per_day": 0.7, "rise_spacing": "6h"}
  }
}
