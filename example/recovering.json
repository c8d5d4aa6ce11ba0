{
  "name": "Flush and pump out",
  "steps": [
    {"open": ["V1", "V5"], "note": "Flush the lines with mixture."},
    {"close": ["V1"], "recovered": ["inlet", "pump line"], "note": "Pump it all back, then close V1."},
    {"open": ["V4"], "note": "Pump out the lines."}
  ]
}
