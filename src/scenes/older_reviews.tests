// Reviews that earlier builds stored, and that would now be refused. Each folder in test/older-data
// is the data that one of those builds left, apart from its reserve of empty space, state.room. All
// of their reviews have the example map.
import json
import server/scenarios { anonymous, power_loss, remove_file, start, wait }
import ../main { with_data }
import ../samples { example_safe, hasty_recipe, recipe_file, refilling_steps, trapping_recipe }
import ./helpers {
  expect_file_lost, expect_hasty_rejection, lines_empty, path_holding, serves, sheet_of,
  trapping_refusal, upload,
}

with scenarios

fn expect_only_review(id: Str, step_count: Int, accepted_at: Str) {
  review = json.object()
    .put("id", id)
    .put("name", "Cooldown")
    .put("step_count", step_count)
    .put("accepted_at", accepted_at)
    .finish()
  expect anonymous().get("/reviews").json_at("reviews") == "[{review}]"
  expect anonymous().get("/reviews/{id}").body == review
}

// A build without `unsafe_changeover` had accepted the hasty recipe.
const changeover_data = embed "../../test/older-data/changeover/"
const changeover_id = "4b00be4d4900146d2abb27b2073ba35c"

fn expect_changeover_review_listed() {
  expect_only_review(changeover_id, 2, "2027-01-07T14:40:34.181Z")
}

test "an older review that would now be rejected stays as it is, though its files get 422" {
  with_data(changeover_data, () => {
    expect_changeover_review_listed()
    expect serves(changeover_id, hasty_recipe())

    expect_hasty_rejection(upload(hasty_recipe()))
    wait(1h)
    power_loss()
    start([])

    expect_changeover_review_listed()
    expect serves(changeover_id, hasty_recipe())
  })
}

test "an older review that would now be rejected isn't mended by sending its files again" {
  with_data(changeover_data, () => {
    remove_file(path_holding(hasty_recipe()))
    expect_hasty_rejection(upload(hasty_recipe()))
    expect_changeover_review_listed()
    expect anonymous().get("/reviews/{changeover_id}/recipe").status() == 503
  })
}

test "an older review's sheet stops before an unsafe changeover too" {
  with_data(changeover_data, () => {
    sheet = sheet_of(changeover_id)
    expect sheet.int_at("steps.size") == 1 and sheet.json_at("next") == "null"
    expect sheet.json_at("refusal") == upload(hasty_recipe()).body
  })
}

// A build without `trapped_mixture` had accepted the trapping recipe.
const trapping_data = embed "../../test/older-data/trapping/"
const trapping_id = "272d8a013abefd5c4419a153f733477d"

fn expect_trapping_review_listed() {
  expect_only_review(trapping_id, 3, "2027-01-07T15:03:29.215Z")
}

fn expect_trapping_review_served() {
  expect_trapping_review_listed()
  expect serves(trapping_id, trapping_recipe())

  filled = `"holding_mixture":["tank","inlet","still","pump line"],"still_heater":"off"}`
  ending = `],"next":null,"refusal":` + trapping_refusal + "}"
  expect sheet_of(trapping_id).body
    == `{"steps":[{"step":1,"open_valves":["V1","V5"],`
      + filled
      + `,{"step":2,"open_valves":["V5"],`
      + filled
      + ending
  expect sheet_of(trapping_id, "?from=3").body == `{"steps":[` + ending
  expect sheet_of(trapping_id, "?from=4").status() == 400
}

test "an older review that traps mixture stays, and its sheet stops short with today's refusal" {
  with_data(trapping_data, () => {
    expect_trapping_review_served()

    again = upload(trapping_recipe())
    expect again.status() == 422 and again.body == trapping_refusal
    wait(1h)
    power_loss()
    start([])

    expect_trapping_review_served()
  })
}

test "an older review that traps mixture goes on getting file_lost, though its files are sent" {
  with_data(trapping_data, () => {
    remove_file(path_holding(trapping_recipe()))
    expect_file_lost(sheet_of(trapping_id))

    again = upload(trapping_recipe())
    expect again.status() == 422 and again.text_at("error") == "trapped_mixture"
    expect_trapping_review_listed()
    expect_file_lost(sheet_of(trapping_id))
  })
}

// A build with laxer recoveries had accepted the safe example, and then the refilling steps.
const refilling_data = embed "../../test/older-data/refilling/"
const example_safe_id = "7051473f1dea8c69218fec196d889bc6"
const refilling_id = "a708606dc3d2e8bed5e9518048dd2d2d"

test "an older review that refills a line stays, and its sheet stops short with today's refusal" {
  with_data(refilling_data, () => {
    again = upload(recipe_file(refilling_steps))
    expect again.status() == 422 and again.text_at("error") == "bad_recovery"

    listing = anonymous().get("/reviews")
    expect listing.int_at("reviews.size") == 2
    expect listing.text_at("reviews.0.id") == refilling_id
      and listing.text_at("reviews.1.id") == example_safe_id
    expect serves(refilling_id, recipe_file(refilling_steps))
    expect serves(example_safe_id, example_safe)

    expect sheet_of(refilling_id).body
      == `{"steps":[{"step":1,"open_valves":["V1"],`
        + `"holding_mixture":["tank","inlet","still"],"still_heater":"off"}],"next":null,"refusal":`
        + again.body
        + "}"
  })
}

test "an older review's sheet says which step records condensation" {
  with_data(refilling_data, () => {
    inlet_full = `"holding_mixture":["tank","inlet","still"],"still_heater":"off"}`
    steps = [
      `{"step":1,"note":"Pump out the lines.","open_valves":["V4","V5"],` + lines_empty,
      `{"step":2,"open_valves":[],` + lines_empty,
      `{"step":3,"note":"Condense the mixture.","open_valves":["V1","V2"],` + inlet_full,
      `{"step":4,"condensation_complete":true,"open_valves":["V2"],` + inlet_full,
      `{"step":5,"note":"Circulate.","open_valves":["V2","V3","V5"],`
        + `"holding_mixture":["tank","inlet","still","pump line"],"still_heater":"on"}`,
    ]
    expect sheet_of(example_safe_id).body
      == `{"steps":[` + steps.join(",") + `],"next":null,"refusal":null}`
  })
}
