// Sends the built server the largest uploads that its limits allow, over a real socket, and checks
// that an accepted one is still on the disk after a kill.
import exec
import json
import web
import ./built_server { check, start, stop_cleanly, upload }

const volume_count = 1_000
const step_count = 10_000
const upload_bytes = 2_000_000

// One long line from the tank (0) to the exhaust (999), in which V1 guards the tank. The still (1)
// hangs off the tank, behind V0.
fn long_plant() -> Text {
  valves = List.filled_by(volume_count, at => {
    ends = match at {
      0 => ["0", "1"]
      1 => ["0", "2"]
      999 => ["998", "999"]  // a bypass, which makes 1,000 valves
      else => ["{at}", "{at + 1}"]
    }

    json.object().put("name", "V{at}").put("joins", ends).finish()
  })

  volumes = json.encode(List.filled_by(volume_count, at => "{at}"))
  roles = `"mixture_tank": "0", "still": "1", "pump_exhaust": "999"`
  "\{{roles}, \"volumes\": {volumes}, \"valves\": [{valves.join(",")}]}"
}

fn recipe_of(steps: [Text]) -> Text { `{"name": "Long", "steps": [` + steps.join(",") + "]}" }

fn opening(valves: [Text]) -> Text { json.object().put("open", valves).finish() }

// The whole line is open to the exhaust from the first step, so every step's search covers it.
fn long_recipe(last_step: Str) -> Text {
  filler = json.object().put("open", ["V2"]).put("note", "x".repeat(165)).finish()
  var steps = List.filled(step_count, filler)
  steps[0] = opening(List.filled_by(998, at => "V{at + 2}"))
  steps[step_count - 1] = last_step
  recipe_of(steps)
}

// The whole line is open to the tank, and its last volume is filled and recovered in turn, so every
// search covers it.
fn recovering_recipe(last_steps: [Text]) -> Text {
  fill = json.object().put("open", ["V1", "V997"]).put("note", "x".repeat(305)).finish()
  recover: Text = `{"close": ["V997"], "recovered": ["998"]}`
  var steps: List<Text> = List.filled_by(step_count - last_steps.size, at => {
    if at % 2 == 0 { fill } else { recover }
  })

  steps[0] = opening(List.filled_by(997, at => "V{at + 1}"))
  recipe_of(steps + last_steps)
}

// Every step pulses the valve that guards the tank, and others along the line, so every search
// covers the line. The first pulses all but the two that lead to the exhaust.
fn pulsing_recipe(last_step: Str) -> Text {
  burst = json.object().put("pulse", List.filled_by(31, at => "V{at + 1}")).finish()
  var steps = List.filled(step_count, burst)
  steps[0] = json.object().put("pulse", List.filled_by(998, at => "V{at}")).finish()
  steps[1] = opening(List.filled_by(966, at => "V{at + 32}"))
  steps[step_count - 1] = last_step
  recipe_of(steps)
}

// Returns a name that takes six bytes of JSON for nearly each of its 200.
fn wide_name(number: Int) -> Text { "{Char(u8(1))}".repeat(197) + number.zero_pad(3) }

// Nearly all of the upload is names that each step of the sheet repeats. Each valve joins the tank
// to the still, and none of them has to be named again once it's open.
fn wide_upload() -> (Text, Text) {
  names = List.filled_by(815, at => wide_name(at))
  valves = names.map(name => json.object().put("name", name).put("joins", ["0", "1"]).finish())
  roles = `"mixture_tank": "0", "still": "1", "pump_exhaust": "2", "volumes": ["0", "1", "2"]`
  (
    recipe_of([opening(names)] + List.filled(49, "\{}")),
    "\{{roles}, \"valves\": [{valves.join(",")}]}",
  )
}

fn sheet(api: web.Client, id: Str, from: Int) -> json.Doc {
  began = Clock.monotonic()
  response = api.request("/reviews/{id}/steps?from={from}", web.Request { max_body: 100_000_000 })
  Console.print("a sheet of {response.body.size} bytes took {Clock.monotonic() - began}")
  response.json()
}

// Uploads files that are near the limit on size, expects this status, and returns the reply's body.
fn reply_to(api: web.Client, recipe: Str, status: u16, map: Text = long_plant()) -> json.Doc {
  size = recipe.size + map.size
  check(size > upload_bytes * 95 / 100, "the upload is near the limit")
  began = Clock.monotonic()
  response = upload(api, recipe, map)
  Console.print("{size} bytes got {response.status} in {Clock.monotonic() - began}")
  check(response.status == status, "the status is right")
  response.json()
}

fn leak_in_last_step(api: web.Client) {
  leak = reply_to(api, long_recipe(`{"open": ["V1"]}`), 422)
  check(leak.at("error").text() == "mixture_to_exhaust", "the line stays open")
  check(leak.at("step").int() == step_count, "the last step is the unsafe one")
  check(leak.at("valves").decode<List<Text>>().size == 998, "the chain is the whole line")
}

fn changeover_in_last_step(api: web.Client) {
  changeover = reply_to(api, long_recipe(`{"open": ["V1"], "close": ["V2"]}`), 422)
  check(changeover.at("error").text() == "unsafe_changeover", "the line is open only in passing")
  check(changeover.at("step").int() == step_count, "the last step is the unsafe one")
  check(changeover.at("valves").decode<List<Text>>().size == 998, "the chain is the whole line")
}

fn recovery_in_every_other_step(api: web.Client) {
  recovering = reply_to(api, recovering_recipe([`{"close": ["V1"]}`]), 201).at("id").text()
  last_page = sheet(api, recovering, step_count - 49).at("steps")
  check(last_page.item(47).at("recovered_volumes").json() == `["998"]`, "the recovery is shown")
  last = last_page.item(49)
  check(last.at("step").int() == step_count, "the last page ends with the last step")
  check(last.at("holding_mixture").decode<List<Text>>().size == 999, "the whole line is full")
}

fn recovery_of_whole_line(api: web.Client) {
  line = json.encode(List.filled_by(997, at => "{at + 2}"))
  emptying = recovering_recipe([opening(["V997"]), "\{\"close\": [\"V1\"], \"recovered\": {line}}"])
  emptied = sheet(api, reply_to(api, emptying, 201).at("id").text(), step_count).at("steps").item(0)
  check(emptied.at("recovered_volumes").json() == line, "every recovered volume is listed")

  bad = reply_to(api, recovering_recipe(["\{\"recovered\": {line}}"]), 422)
  check(bad.at("error").text() == "bad_recovery", "the line is still open to the tank")
  check(bad.at("volumes").json() == line, "every volume is listed")
}

fn trapped_mixture_in_last_step(api: web.Client) {
  trapped =
    reply_to(api, recovering_recipe([`{"close": ["V1"]}`, `{"open": ["V997", "V998"]}`]), 422)
  check(trapped.at("error").text() == "trapped_mixture", "the line is vented once it's shut off")
  check(trapped.at("step").int() == step_count, "the last step is the unsafe one")
  check(trapped.at("filled_at").int() == 1, "the first step filled the line")
}

fn pulses_in_every_step(api: web.Client) {
  pulsing = reply_to(api, pulsing_recipe(`{"pulse": ["V0"]}`), 201).at("id").text()
  first = sheet(api, pulsing, 1).at("steps").item(0)
  check(first.at("pulsed_valves").decode<List<Text>>().size == 998, "every pulse is listed")
  final = sheet(api, pulsing, step_count - 49).at("steps").item(49)
  check(final.at("pulsed_valves").json() == `["V0"]`, "the last step has just its own pulse")

  burped = reply_to(api, pulsing_recipe(`{"pulse": ["V999"]}`), 422)
  check(burped.at("error").text() == "trapped_mixture", "the pulses filled the line")
  check(burped.at("step").int() == step_count, "the last step is the unsafe one")
}

fn widest_sheet(api: web.Client) {
  (wide_recipe, wide_map) = wide_upload()
  wide =
    sheet(api, reply_to(api, wide_recipe, 201, wide_map).at("id").text(), 1).at("steps").item(49)
  check(wide.at("open_valves").decode<List<Text>>().size == 815, "every open valve is listed")
}

fn most_unknown_names(api: web.Client) {
  names = List.filled_by(205_000, at => "U{at}")
  missing = reply_to(api, recipe_of([json.object().put("recovered", names).finish()]), 422)
  check(missing.at("volumes").decode<List<Text>>() == names, "every unknown volume is listed")

  unknown = reply_to(api, recipe_of([opening(names)]), 422)
  check(unknown.at("valves").decode<List<Text>>().size == 205_000, "every unknown name is listed")

  unknown_pulses = reply_to(api, recipe_of([json.object().put("pulse", names).finish()]), 422)
  check(unknown_pulses.at("valves").decode<List<Text>>() == names, "every unknown pulse is listed")
}

// This takes the most memory to read.
fn too_many_steps(api: web.Client) {
  too_long = reply_to(api, recipe_of(List.filled(645_000, "\{}")), 400)
  check(too_long.at("error").text() == "bad_recipe", "it has too many steps")
}

fn review_is_kept(api: web.Client, id: Str, recipe: Str) {
  check(api.get("/reviews/{id}/recipe").text() == recipe, "the recipe is kept")
  check(api.get("/reviews/{id}/valve-map").text() == long_plant(), "the map is kept")
}

fn main() {
  api = built_server.client()
  var server = start()
  safe = long_recipe(`{"open": ["V0"]}`)
  id = reply_to(api, safe, 201).at("id").text()

  leak_in_last_step(api)
  changeover_in_last_step(api)
  recovery_in_every_other_step(api)
  recovery_of_whole_line(api)
  trapped_mixture_in_last_step(api)
  pulses_in_every_step(api)
  widest_sheet(api)
  most_unknown_names(api)
  too_many_steps(api)

  _ = exec.stop(server, :kill, 0s)
  server = start()
  review_is_kept(api, id, safe)
  stop_cleanly(server)
}
