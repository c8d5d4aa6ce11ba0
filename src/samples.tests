// Files that several modules' tests share.

//   tank --V1-- inlet --V2-- still --V3-- pump line --V4-- exhaust
//                 \___________V5____________/
pub const plant = """
  \{
    "volumes": ["tank", "inlet", "still", "pump line", "exhaust"],
    "mixture_tank": "tank",
    "still": "still",
    "pump_exhaust": "exhaust",
    "valves": [
      \{"name": "V1", "joins": ["tank", "inlet"]},
      \{"name": "V2", "joins": ["inlet", "still"]},
      \{"name": "V3", "joins": ["still", "pump line"]},
      \{"name": "V4", "joins": ["pump line", "exhaust"]},
      \{"name": "V5", "joins": ["pump line", "inlet"]}
    ]
  }
  """

// Returns a recipe file with these steps, which are JSON objects.
pub fn recipe_file(steps: [Str]) -> Text {
  `{"name": "Cooldown", "steps": [` + steps.join(", ") + "]}"
}
