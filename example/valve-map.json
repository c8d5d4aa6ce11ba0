{
  "volumes": ["tank", "inlet", "still", "pump line", "exhaust"],
  "mixture_tank": "tank",
  "still": "still",
  "pump_exhaust": "exhaust",
  "valves": [
    {"name": "V1", "joins": ["tank", "inlet"]},
    {"name": "V2", "joins": ["inlet", "still"]},
    {"name": "V3", "joins": ["still", "pump line"]},
    {"name": "V4", "joins": ["pump line", "exhaust"]},
    {"name": "V5", "joins": ["pump line", "inlet"]}
  ]
}
