{
  "title": "The Millbrook Courier",
  "width": 48,
  "plate_seconds": 2,
  "spare_seconds": 1,
  "plates": [[1, 6], [2, 5], [3, 4]],
  "stories": [
    {"story": "budget", "spaces": [{"page": 1, "lines": 7}, {"page": 6, "lines": 7}]},
    {"story": "flood", "pointer": "River expected to peak tonight",
      "spaces": [{"page": 2, "lines": 4}, {"page": 5, "lines": 4}]},
    {"story": "final", "pointer": "Cup final: full report",
      "spaces": [{"page": 3, "lines": 4}, {"page": 4, "lines": 4}]}
  ],
  "standbys": ["otters", "clock"]
}
