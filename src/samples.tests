// Files that several modules' tests share.

// The example valve map.
//   tank --V1-- inlet --V2-- still --V3-- pump line --V4-- exhaust
//                 \___________V5____________/
pub const plant: Str = embed "../example/valve-map.json"

pub const example_safe: Str = embed "../example/safe.json"
pub const example_recovering: Str = embed "../example/recovering.json"
pub const example_leaky: Str = embed "../example/leaky.json"

// Returns a recipe file with these steps, which are JSON objects.
pub fn recipe_file(steps: [Str]) -> Text {
  `{"name": "Cooldown", "steps": [` + steps.join(", ") + "]}"
}

// Each number gives a different file.
pub fn safe_recipe(number: Int = 0) -> Text {
  recipe_file([`{"open": ["V1", "V2"]}`, `{"condensation_complete": true, "still_heater": "on"}`])
    .replace("Cooldown", "Cooldown {number}")
}

// Step 2 vents the tank if V4 opens before V1 has closed.
pub fn hasty_recipe() -> Text {
  recipe_file([`{"open": ["V1", "V5"]}`, `{"open": ["V4"], "close": ["V1"]}`])
}

// Fills the inlet and the pump line, shuts them off, and pumps them out.
pub fn trapping_recipe() -> Text {
  recipe_file([`{"open": ["V1", "V5"]}`, `{"close": ["V1"]}`, `{"open": ["V4"]}`])
}

pub fn recovering_recipe() -> Text {
  recipe_file([
    `{"open": ["V1", "V5"]}`,
    `{"close": ["V1"], "recovered": ["inlet", "pump line"], "note": "Recover."}`,
    `{"open": ["V4"]}`,
  ])
}

// An operator who closes V1 first refills the inlet from the still, and step 3 vents it.
pub const refilling_steps = [
  `{"open": ["V1"]}`,
  `{"close": ["V1"], "pulse": ["V2"], "recovered": ["inlet"]}`,
  `{"open": ["V4", "V5"]}`,
]
