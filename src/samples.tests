// Files that several modules' tests share.

// The example valve map.
//   tank --V1-- inlet --V2-- still --V3-- pump line --V4-- exhaust
//                 \___________V5____________/
pub const plant: Str = embed "../example/valve-map.json"

// Returns a recipe file with these steps, which are JSON objects.
pub fn recipe_file(steps: [Str]) -> Text {
  `{"name": "Cooldown", "steps": [` + steps.join(", ") + "]}"
}
