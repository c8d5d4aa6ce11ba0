// What the scenes in this folder share. A helper that only one subject needs is in that one's file.
import json
import multipart
import server/scenarios { Reply, TestClient, anonymous, main_host }
import ../samples { plant, recipe_file }

// Calling the server.

pub fn post_form(parts: [multipart.Part], client: TestClient = anonymous()) -> Reply {
  form = multipart.encode(parts)
  client.with_header("content-type", form.content_type)
    .call_with_bytes("POST", "/reviews", form.body)
}

pub fn upload(recipe: Str, map: Str = plant, client: TestClient = anonymous()) -> Reply {
  post_form(
    [
      :file("recipe", "recipe.json", "application/json", recipe),
      :file("valve_map", "map.json", "application/json", map),
    ],
    client,
  )
}

pub fn stored_count() -> Int { anonymous().get("/reviews").int_at("reviews.size") }

// Whether an operator gets exactly these two files from the review.
pub fn serves(id: Str, recipe: Str, map: Str = plant) -> Bool {
  anonymous().get("/reviews/{id}/recipe").body == recipe
    and anonymous().get("/reviews/{id}/valve-map").body == map
}

pub fn sheet_of(id: Str, query: Str = "") -> Reply { anonymous().get("/reviews/{id}/steps{query}") }

// Reading its replies.

// What a 422 says of an unsafe step. Each case is named for its `error`.
pub type Rejection =
  | mixture_to_exhaust(step: Int, valves: List<Text>, volumes: List<Text>)
  | unsafe_changeover(step: Int, valves: List<Text>, volumes: List<Text>)
  | trapped_mixture(step: Int, valves: List<Text>, volumes: List<Text>, filled_at: Int)
  | bad_recovery(step: Int, volumes: List<Text>, reason: Text)
  | early_heater(step: Int)

// Uploads a recipe with these steps, and expects it to be rejected and the store to stay empty.
pub fn rejection_of(steps: [Str]) -> Rejection {
  reply = upload(recipe_file(steps))
  expect reply.status() == 422 and stored_count() == 0

  step = reply.int_at("step")
  valves = json.decode<List<Text>>(reply.json_at("valves"))
  volumes = json.decode<List<Text>>(reply.json_at("volumes"))
  match reply.text_at("error") {
    "mixture_to_exhaust" => :mixture_to_exhaust(step, valves, volumes)
    "unsafe_changeover" => :unsafe_changeover(step, valves, volumes)
    "trapped_mixture" => :trapped_mixture(step, valves, volumes, reply.int_at("filled_at"))
    "bad_recovery" => {
      (message, opening) = (reply.text_at("message"), "Step {step} can't recover ")
      expect valves.is_empty() and message.starts_with(opening)
      :bad_recovery(step, volumes, message.trim_prefix(opening))
    }
    "early_heater" => {
      expect valves.is_empty() and volumes.is_empty()
      :early_heater(step)
    }
    else => panic("the refusal isn't of an unsafe step")
  }
}

pub fn expect_hasty_rejection(reply: Reply) {
  expect reply.status() == 422 and reply.text_at("error") == "unsafe_changeover"
  expect reply.int_at("step") == 2
  expect reply.json_at("valves") == `["V1","V5","V4"]`
  expect reply.json_at("volumes") == `["tank","inlet","pump line","exhaust"]`
  expect reply.text_at("message")
    == "Step 2 can open tank to the pump exhaust through V1, V5, V4 while its valves move. "
      + "Close first, in a step of its own."
}

pub const trapping_refusal = `{"error":"trapped_mixture",`
  + `"message":"Step 3 can open pump line to the pump exhaust through V4, `
  + `and pump line has held mixture since step 1. Recover it first.",`
  + `"step":3,"valves":["V4"],"volumes":["pump line","exhaust"],"filled_at":1}`

pub fn expect_file_lost(reply: Reply) {
  expect reply.status() == 503 and reply.text_at("error") == "file_lost"
  expect reply.text_at("message").contains("Upload the same two files again")
}

// How a step on the sheet ends if its lines are empty and the heater is off.
pub const lines_empty = `"holding_mixture":["tank","still"],"still_heater":"off"}`

// Finding a file on its disk.

// Returns the paths of the files on the server's disk that hold this upload.
pub fn paths_holding(upload: Str) -> List<Text> {
  main_host().edit_disk(disk => {
    disk.files.filter_map((path, held) => if held.starts_with(upload) { some(path) } else { none })
  })
}

pub fn path_holding(upload: Str) -> Text {
  [path] = paths_holding(upload) else panic("the upload is stored once")
  path
}
