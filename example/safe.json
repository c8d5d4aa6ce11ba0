{
  "name": "Standard cooldown",
  "steps": [
    {"open": ["V4", "V5"], "note": "Pump out the lines."},
    {"close": ["V4", "V5"]},
    {"open": ["V1", "V2"], "note": "Condense the mixture."},
    {"close": ["V1"], "condensation_complete": true},
    {"open": ["V3", "V5"], "still_heater": "on", "note": "Circulate."}
  ]
}
