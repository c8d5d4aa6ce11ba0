// These tests run the real server on a simulated network, disk and clock.
import json
import server/scenarios { anonymous, power_loss, remove_file, start, wait }
import ./samples {
  example_leaky, example_recovering, example_safe, hasty_recipe, recipe_file, refilling_steps,
  trapping_recipe,
}
import ./scenes/helpers {
  expect_hasty_rejection, lines_empty, path_holding, serves, sheet_of, trapping_refusal, upload,
}

with scenarios

pub fn with_server(scenario: fn()) { scenarios.run(main, scenario) }

pub fn with_server_behind_proxy(scenario: fn()) {
  scenarios.run(main, settings: ["STET_BEHIND_PROXY=http", "HOSTS=127.0.0.1"], scenario)
}

test "the examples get the replies that README.md shows" {
  with_server(() => {
    expect upload(example_safe).status() == 201
    expect upload(example_recovering).status() == 201

    leak = upload(example_leaky)
    expect leak.status() == 422
    expect leak.body
      == `{"error":"mixture_to_exhaust",`
        + `"message":"Step 2 opens tank to the pump exhaust through V1, V5, V4.",`
        + `"step":2,"valves":["V1","V5","V4"],"volumes":["tank","inlet","pump line","exhaust"]}`
  })
}

// Runs the server with a quota that a test can fill. slow/full.stet fills the real one.
pub fn with_quota(quota: attachments.Options, scenario: fn()) {
  scenarios.run(() => {
    serve(quota) catch _ { return 1 }
    0
  }, scenario)
}

// The data folder that a build without `unsafe_changeover` left, once it had accepted the hasty
// recipe with the example map. Only its reserve of empty space, state.room, is left out.
const older_data = embed "../test/older-data/"
const older_id = "4b00be4d4900146d2abb27b2073ba35c"

fn with_data(folder: [(Str, [u8])], scenario: fn()) {
  paths = folder.map(file => "data/{file.0}")
  files = List.filled_by(paths.size, at => (paths[at][..], folder[at].1))
  scenarios.run(main, files: files, scenario)
}

fn with_older_data(scenario: fn()) { with_data(older_data, scenario) }

fn expect_only_older_review() {
  review = json.object()
    .put("id", older_id)
    .put("name", "Cooldown")
    .put("step_count", 2)
    .put("accepted_at", "2027-01-07T14:40:34.181Z")
    .finish()
  expect anonymous().get("/reviews").json_at("reviews") == "[{review}]"
  expect anonymous().get("/reviews/{older_id}").body == review
}

test "an older review that would now be rejected stays as it is, though its files get 422" {
  with_older_data(() => {
    expect_only_older_review()
    expect serves(older_id, hasty_recipe())

    expect_hasty_rejection(upload(hasty_recipe()))
    wait(1h)
    power_loss()
    start([])

    expect_only_older_review()
    expect serves(older_id, hasty_recipe())
  })
}

test "an older review that would now be rejected isn't mended by sending its files again" {
  with_older_data(() => {
    remove_file(path_holding(hasty_recipe()))
    expect_hasty_rejection(upload(hasty_recipe()))
    expect_only_older_review()
    expect anonymous().get("/reviews/{older_id}/recipe").status() == 503
  })
}

// The data folder that a build without `trapped_mixture` left, once it had accepted the trapping
// recipe with the example map. It too lacks only state.room.
const trapping_data = embed "../test/trapping-data/"
const trapping_id = "272d8a013abefd5c4419a153f733477d"

fn expect_trapping_review() {
  review = json.object()
    .put("id", trapping_id)
    .put("name", "Cooldown")
    .put("step_count", 3)
    .put("accepted_at", "2027-01-07T15:03:29.215Z")
    .finish()
  expect anonymous().get("/reviews").json_at("reviews") == "[{review}]"
  expect serves(trapping_id, trapping_recipe())

  filled = `"holding_mixture":["tank","inlet","still","pump line"],"still_heater":"off"}`
  ending = `],"next":null,"refusal":` + trapping_refusal + "}"
  expect sheet_of(trapping_id).body
    == `{"steps":[{"step":1,"open_valves":["V1","V5"],`
      + filled
      + `,{"step":2,"open_valves":["V5"],`
      + filled
      + ending
  expect sheet_of(trapping_id, "?from=3").body == `{"steps":[` + ending
  expect sheet_of(trapping_id, "?from=4").status() == 400
}

test "an older review that traps mixture stays, and its sheet stops short with today's refusal" {
  with_data(trapping_data, () => {
    expect_trapping_review()

    again = upload(trapping_recipe())
    expect again.status() == 422 and again.body == trapping_refusal
    wait(1h)
    power_loss()
    start([])

    expect_trapping_review()
  })
}

// The data folder that a build with laxer recoveries left, once it had accepted the safe example
// and the refilling recipe with the example map. It too lacks only state.room.
const refilling_data = embed "../test/refilling-data/"
const example_safe_id = "7051473f1dea8c69218fec196d889bc6"
const refilling_id = "a708606dc3d2e8bed5e9518048dd2d2d"

test "an older review that refills a line stays, and its sheet stops short with today's refusal" {
  with_data(refilling_data, () => {
    again = upload(recipe_file(refilling_steps))
    expect again.status() == 422 and again.text_at("error") == "bad_recovery"

    listing = anonymous().get("/reviews")
    expect listing.int_at("reviews.size") == 2
    expect listing.text_at("reviews.0.id") == refilling_id
      and listing.text_at("reviews.1.id") == example_safe_id
    expect serves(refilling_id, recipe_file(refilling_steps))
    expect serves(example_safe_id, example_safe)

    expect sheet_of(refilling_id).body
      == `{"steps":[{"step":1,"open_valves":["V1"],`
        + `"holding_mixture":["tank","inlet","still"],"still_heater":"off"}],"next":null,"refusal":`
        + again.body
        + "}"
  })
}

test "an older review's sheet says which step records condensation" {
  with_data(refilling_data, () => {
    inlet_full = `"holding_mixture":["tank","inlet","still"],"still_heater":"off"}`
    steps = [
      `{"step":1,"note":"Pump out the lines.","open_valves":["V4","V5"],` + lines_empty,
      `{"step":2,"open_valves":[],` + lines_empty,
      `{"step":3,"note":"Condense the mixture.","open_valves":["V1","V2"],` + inlet_full,
      `{"step":4,"condensation_complete":true,"open_valves":["V2"],` + inlet_full,
      `{"step":5,"note":"Circulate.","open_valves":["V2","V3","V5"],`
        + `"holding_mixture":["tank","inlet","still","pump line"],"still_heater":"on"}`,
    ]
    expect sheet_of(example_safe_id).body
      == `{"steps":[` + steps.join(",") + `],"next":null,"refusal":null}`
  })
}

test "an older review's sheet stops before an unsafe changeover too" {
  with_older_data(() => {
    sheet = sheet_of(older_id)
    expect sheet.int_at("steps.size") == 1 and sheet.json_at("next") == "null"
    expect sheet.json_at("refusal") == upload(hasty_recipe()).body
  })
}
