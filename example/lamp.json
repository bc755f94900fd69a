{
  "kelvins_per_watt": 9,
  "ambient_celsius": 25,
  "max_celsius": 85,
  "cool_celsius": 25,
  "hot_celsius": 85,
  "max_level": 1023,
  "channels": [
    { "name": "red", "cool_watts": 4.2, "hot_watts": 4.0 },
    { "name": "amber", "cool_watts": 6.0, "hot_watts": 5.8 },
    { "name": "lime", "cool_watts": 6.0, "hot_watts": 5.8 },
    { "name": "green", "cool_watts": 4.5, "hot_watts": 4.3 },
    { "name": "blue", "cool_watts": 3.0, "hot_watts": 2.9 }
  ]
}
