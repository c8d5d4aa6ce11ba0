{
  "name": "Hurried cooldown",
  "steps": [
    {"open": ["V4", "V5"], "note": "Pump out the lines."},
    {"open": ["V1"], "note": "V4 and V5 are still open."}
  ]
}
