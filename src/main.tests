// These tests run the real server on a simulated network, disk and clock.
import json
import tasks
import server/scenarios {
  Reply, anonymous, count_files_containing, kill, main_host, power_loss, read_file_bytes,
  remove_file, set_disk_fault, start, wait, write_file,
}
import ./samples {
  example_leaky, example_recovering, example_safe, hasty_recipe, plant, recipe_file,
  recovering_recipe, refilling_steps, safe_recipe, trapping_recipe,
}
import ./scenes/helpers {
  expect_file_lost, expect_hasty_rejection, lines_empty, path_holding, paths_holding, serves,
  sheet_of, stored_count, trapping_refusal, upload,
}

with scenarios

pub fn with_server(scenario: fn()) { scenarios.run(main, scenario) }

pub fn with_server_behind_proxy(scenario: fn()) {
  scenarios.run(main, settings: ["STET_BEHIND_PROXY=http", "HOSTS=127.0.0.1"], scenario)
}

test "the examples get the replies that README.md shows" {
  with_server(() => {
    expect upload(example_safe).status() == 201
    expect upload(example_recovering).status() == 201

    leak = upload(example_leaky)
    expect leak.status() == 422
    expect leak.body
      == `{"error":"mixture_to_exhaust",`
        + `"message":"Step 2 opens tank to the pump exhaust through V1, V5, V4.",`
        + `"step":2,"valves":["V1","V5","V4"],"volumes":["tank","inlet","pump line","exhaust"]}`
  })
}

// Runs the server with a quota that a test can fill. slow/full.stet fills the real one.
pub fn with_quota(quota: attachments.Options, scenario: fn()) {
  scenarios.run(() => {
    serve(quota) catch _ { return 1 }
    0
  }, scenario)
}

test "a repeat mends a review whose recipe the disk has lost" {
  with_server(() => {
    first = upload(safe_recipe())
    id = first.text_at("id")
    remove_file(path_holding(safe_recipe()))
    expect anonymous().get("/reviews/{id}/recipe").status() == 503

    wait(1h)
    again = upload(safe_recipe())
    expect again.status() == 200 and again.body == first.body
    expect serves(id, safe_recipe())
  })
}

// What can happen to a file that was safely stored. A number picks a place in it.
type Mishap = nothing | lost | cut_at(u32) | flipped_at(u32) | grown | overwritten_by_other_file

fn befall(path: Str, mishap: Mishap, other_path: Str) {
  var held = read_file_bytes(path) else panic("the file is stored")
  match mishap {
    :nothing => {}
    :lost => return remove_file(path)
    :cut_at(place) => held.truncate(place % held.size)
    :flipped_at(place) => held[place % held.size] ^= 1
    :grown => held.push(' ')
    :overwritten_by_other_file => held = read_file_bytes(other_path) else panic("it's stored")
  }

  write_file(path, held)
}

test "whatever befalls a stored file, operators can get it once it's been sent again" (
  mishap: Mishap,
  hits_map: Bool,
  is_large: Bool,
  restarts: Bool,
) {
  // A large file is read in several chunks.
  padding = " ".repeat(if is_large { 300_000 } else { 0 })
  (recipe, map) = (safe_recipe() + padding, plant + padding)
  (hit, spared) = if hits_map { (map, recipe) } else { (recipe, map) }
  with_server(() => {
    first = upload(recipe, map)
    (id, path) = (first.text_at("id"), path_holding(hit))
    (sheet, stored_size) = (sheet_of(id).body, read_file_bytes(path)?.size)
    befall(path, mishap, path_holding(spared))
    if restarts {
      kill()
      start([])
    }

    // A download that isn't the reviewed file never looks complete.
    download = anonymous().get("/reviews/{id}/{if hits_map { "valve-map" } else { "recipe" }}")
    expect download.end is not :status(200) or download.body == hit

    // A sheet is only made from the very files that were reviewed.
    is_intact =
      read_file_bytes(path) is some(held) and held.size == stored_size and held.starts_with(hit)
    if is_intact { expect sheet_of(id).status() == 200 } else { expect_file_lost(sheet_of(id)) }

    again = upload(recipe, map)
    expect again.status() == 200 and again.body == first.body and serves(id, recipe, map)
    expect sheet_of(id).body == sheet

    // The old copies are deleted, and the new ones last.
    wait(1m)
    power_loss()
    start([])
    expect serves(id, recipe, map) and stored_count() == 1
    expect count_files_containing(`"still_heater"`) == 1
  })
}

// The data folder that a build without `unsafe_changeover` left, once it had accepted the hasty
// recipe with the example map. Only its reserve of empty space, state.room, is left out.
const older_data = embed "../test/older-data/"
const older_id = "4b00be4d4900146d2abb27b2073ba35c"

fn with_data(folder: [(Str, [u8])], scenario: fn()) {
  paths = folder.map(file => "data/{file.0}")
  files = List.filled_by(paths.size, at => (paths[at][..], folder[at].1))
  scenarios.run(main, files: files, scenario)
}

fn with_older_data(scenario: fn()) { with_data(older_data, scenario) }

fn expect_only_older_review() {
  review = json.object()
    .put("id", older_id)
    .put("name", "Cooldown")
    .put("step_count", 2)
    .put("accepted_at", "2027-01-07T14:40:34.181Z")
    .finish()
  expect anonymous().get("/reviews").json_at("reviews") == "[{review}]"
  expect anonymous().get("/reviews/{older_id}").body == review
}

test "an older review that would now be rejected stays as it is, though its files get 422" {
  with_older_data(() => {
    expect_only_older_review()
    expect serves(older_id, hasty_recipe())

    expect_hasty_rejection(upload(hasty_recipe()))
    wait(1h)
    power_loss()
    start([])

    expect_only_older_review()
    expect serves(older_id, hasty_recipe())
  })
}

test "an older review that would now be rejected isn't mended by sending its files again" {
  with_older_data(() => {
    remove_file(path_holding(hasty_recipe()))
    expect_hasty_rejection(upload(hasty_recipe()))
    expect_only_older_review()
    expect anonymous().get("/reviews/{older_id}/recipe").status() == 503
  })
}

// The data folder that a build without `trapped_mixture` left, once it had accepted the trapping
// recipe with the example map. It too lacks only state.room.
const trapping_data = embed "../test/trapping-data/"
const trapping_id = "272d8a013abefd5c4419a153f733477d"

fn expect_trapping_review() {
  review = json.object()
    .put("id", trapping_id)
    .put("name", "Cooldown")
    .put("step_count", 3)
    .put("accepted_at", "2027-01-07T15:03:29.215Z")
    .finish()
  expect anonymous().get("/reviews").json_at("reviews") == "[{review}]"
  expect serves(trapping_id, trapping_recipe())

  filled = `"holding_mixture":["tank","inlet","still","pump line"],"still_heater":"off"}`
  ending = `],"next":null,"refusal":` + trapping_refusal + "}"
  expect sheet_of(trapping_id).body
    == `{"steps":[{"step":1,"open_valves":["V1","V5"],`
      + filled
      + `,{"step":2,"open_valves":["V5"],`
      + filled
      + ending
  expect sheet_of(trapping_id, "?from=3").body == `{"steps":[` + ending
  expect sheet_of(trapping_id, "?from=4").status() == 400
}

test "an older review that traps mixture stays, and its sheet stops short with today's refusal" {
  with_data(trapping_data, () => {
    expect_trapping_review()

    again = upload(trapping_recipe())
    expect again.status() == 422 and again.body == trapping_refusal
    wait(1h)
    power_loss()
    start([])

    expect_trapping_review()
  })
}

// The data folder that a build with laxer recoveries left, once it had accepted the safe example
// and the refilling recipe with the example map. It too lacks only state.room.
const refilling_data = embed "../test/refilling-data/"
const example_safe_id = "7051473f1dea8c69218fec196d889bc6"
const refilling_id = "a708606dc3d2e8bed5e9518048dd2d2d"

test "an older review that refills a line stays, and its sheet stops short with today's refusal" {
  with_data(refilling_data, () => {
    again = upload(recipe_file(refilling_steps))
    expect again.status() == 422 and again.text_at("error") == "bad_recovery"

    listing = anonymous().get("/reviews")
    expect listing.int_at("reviews.size") == 2
    expect listing.text_at("reviews.0.id") == refilling_id
      and listing.text_at("reviews.1.id") == example_safe_id
    expect serves(refilling_id, recipe_file(refilling_steps))
    expect serves(example_safe_id, example_safe)

    expect sheet_of(refilling_id).body
      == `{"steps":[{"step":1,"open_valves":["V1"],`
        + `"holding_mixture":["tank","inlet","still"],"still_heater":"off"}],"next":null,"refusal":`
        + again.body
        + "}"
  })
}

test "an older review's sheet says which step records condensation" {
  with_data(refilling_data, () => {
    inlet_full = `"holding_mixture":["tank","inlet","still"],"still_heater":"off"}`
    steps = [
      `{"step":1,"note":"Pump out the lines.","open_valves":["V4","V5"],` + lines_empty,
      `{"step":2,"open_valves":[],` + lines_empty,
      `{"step":3,"note":"Condense the mixture.","open_valves":["V1","V2"],` + inlet_full,
      `{"step":4,"condensation_complete":true,"open_valves":["V2"],` + inlet_full,
      `{"step":5,"note":"Circulate.","open_valves":["V2","V3","V5"],`
        + `"holding_mixture":["tank","inlet","still","pump line"],"still_heater":"on"}`,
    ]
    expect sheet_of(example_safe_id).body
      == `{"steps":[` + steps.join(",") + `],"next":null,"refusal":null}`
  })
}

test "an older review's sheet stops before an unsafe changeover too" {
  with_older_data(() => {
    sheet = sheet_of(older_id)
    expect sheet.int_at("steps.size") == 1 and sheet.json_at("next") == "null"
    expect sheet.json_at("refusal") == upload(hasty_recipe()).body
  })
}

test "a sheet whose file is lost says to send the files again, and is served once they are" {
  with_server(() => {
    id = upload(example_safe).text_at("id")
    remove_file(path_holding(plant))
    expect_file_lost(sheet_of(id))
    expect anonymous().get("/reviews/{id}/valve-map").text_at("error") == "unavailable"

    expect upload(example_safe).status() == 200
    expect sheet_of(id).status() == 200
  })
}

test "a sheet's files are lost if their whole folder is" {
  with_server(() => {
    id = upload(safe_recipe()).text_at("id")
    main_host().edit_disk(disk => {
      disk.files.retain((path, _) => not path.starts_with("data/blobs"))
      disk.folders.retain((path, _) => not path.starts_with("data/blobs"))
    })

    expect_file_lost(sheet_of(id))
  })
}

test "a sheet gets 503 once either file is lost or changed, though another review's is as long" {
  (hit, mishap) = (each(safe_recipe(1), Text(plant)), each(Mishap.lost, Mishap.flipped_at(30)))
  other_map = plant.replace("V5", "V6")
  with_server(() => {
    id = upload(safe_recipe(1)).text_at("id")
    other_id = upload(safe_recipe(2), other_map).text_at("id")
    befall(path_holding(hit), mishap, path_holding(other_map))
    expect_file_lost(sheet_of(id))
    expect sheet_of(other_id).status() == 200
  })
}

test "a sheet is still right if a lost file has an intact copy in another review" {
  with_server(() => {
    id = upload(safe_recipe()).text_at("id")
    (sheet, path) = (sheet_of(id).body, path_holding(plant))
    expect upload(recovering_recipe()).status() == 201
    remove_file(path)
    expect anonymous().get("/reviews/{id}/valve-map").status() == 503
    expect sheet_of(id).body == sheet
  })
}

// Asks for a sheet, and does `meanwhile` while the server is held up reading the file at this path.
fn held_up_sheet(id: Str, path: Str, meanwhile: concurrent fn()) -> Reply {
  set_disk_fault(:stalled(path))
  (sheet, _, _) = tasks.all(
    () => sheet_of(id),
    () => {
      wait(1s)
      meanwhile()
    },

    // By then, any copies that were replaced are deleted. Calls to the sheet's core have to wait.
    () => {
      wait(6s)
      set_disk_fault(:ok)
    },
  )

  sheet
}

test "a sheet is served from another review's copy, though that review is sent again meanwhile" {
  with_server(() => {
    id = upload(example_safe).text_at("id")
    sheet = sheet_of(id).body
    remove_file(path_holding(plant))
    expect upload(example_recovering).status() == 201

    reply = held_up_sheet(id, path_holding(example_safe), () => {
      expect upload(example_recovering).status() == 200
    })

    expect reply.body == sheet
  })
}

test "a sheet is served from an upload that began before it, and is still being stored" {
  with_server(() => {
    id = upload(safe_recipe()).text_at("id")
    sheet = sheet_of(id).body
    remove_file(path_holding(plant))

    set_disk_fault(:slow(2s))
    (again, reply) = tasks.all(
      () => upload(safe_recipe()),
      () => {
        wait(1s)
        expect paths_holding(plant).is_empty()
        sheet_of(id)
      },
    )

    expect again.status() == 200 and reply.body == sheet
  })
}

// Two recipes and two maps make four reviews, so each file is stored twice.
type Pair = Int where 0 <= it < 4

fn files_of(pair: Pair) -> (Text, Text) {
  (safe_recipe(pair / 2), plant.replace("V5", "V{5 + pair % 2}"))
}

fn upload_pair(pair: Pair) -> Reply {
  (recipe, map) = files_of(pair)
  upload(recipe, map)
}

test "whatever is lost or being uploaded, a sheet is served if the disk has copies of its files" (
  asked_for: Pair,
  loses_recipe: Pair?,
  loses_map: Pair?,
  repeats: [Pair?; 4],
) {
  with_server(() => {
    // The search for a sheet's files gets held up at this recipe. Its map is padded, so that it
    // can't stand in for one that's lost.
    expect upload(safe_recipe(9), plant + " ").status() == 201
    obstacle = path_holding(safe_recipe(9))

    var ids = List<Text>()
    for pair in 0..4 {
      (recipe, map) = files_of(pair)
      earlier = paths_holding(recipe) + paths_holding(map)
      ids.push(upload_pair(pair).text_at("id"))
      for (file, loser) in [(recipe, loses_recipe), (map, loses_map)] {
        if loser != pair { continue }
        for path in paths_holding(file) {
          if not earlier.has(path) { remove_file(path) }
        }
      }
    }

    sheet = sheet_of(ids[asked_for])
    reply = held_up_sheet(ids[asked_for], obstacle, () => {
      _ = tasks.map(repeats, repeat => {
        if repeat is some(pair) { expect upload_pair(pair).status() == 200 }
      })
    })

    expect sheet.status() == 200 and reply.body == sheet.body
  })
}

test "operators can read a sheet from another review's copy while engineers send that again" {
  with_server(() => {
    id = upload(safe_recipe()).text_at("id")
    sheet = sheet_of(id).body
    remove_file(path_holding(plant))
    expect upload(recovering_recipe()).status() == 201
    simulate(only: [], () => {
      _ = tasks.map_index(4, number => {
        for _ in 0..3 {
          if number < 2 {
            expect upload(recovering_recipe()).status() == 200
          } else {
            expect sheet_of(id).body == sheet
          }
        }
      })
    })
  })
}
