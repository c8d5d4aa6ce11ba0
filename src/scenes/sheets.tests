// What the operators' sheet shows, and that it's served while the server is busy.
import tasks
import server/scenarios { Reply, anonymous, kill, set_disk_fault, start, wait }
import ../main { with_server }
import ../samples { example_safe, plant, recipe_file, recovering_recipe, safe_recipe }
import ./helpers { lines_empty, path_holding, sheet_of, upload }

with scenarios

// Uploads a safe recipe with the example map, and returns its sheet.
fn sheet_for(steps: [Str]) -> Reply {
  reply = upload(recipe_file(steps))
  expect reply.status() == 201
  sheet_of(reply.text_at("id"))
}

test "the sheet gives the state after each step, and its note if it has one" {
  with_server(() => {
    sheet = sheet_of(upload(recovering_recipe()).text_at("id"))
    expect sheet.status() == 200 and sheet.header("content-type") == "application/json"
    expect sheet.body
      == `{"steps":[`
        + `{"step":1,"open_valves":["V1","V5"],`
        + `"holding_mixture":["tank","inlet","still","pump line"],"still_heater":"off"},`
        + `{"step":2,"note":"Recover.","recovered_volumes":["inlet","pump line"],`
        + `"open_valves":["V5"],`
        + `"holding_mixture":["tank","still"],"still_heater":"off"},`
        + `{"step":3,"open_valves":["V4","V5"],`
        + `"holding_mixture":["tank","still"],"still_heater":"off"}`
        + `],"next":null,"refusal":null}`
  })
}

test "the safe example's sheet ends with the mixture circulating" {
  with_server(() => {
    expect sheet_of(upload(example_safe).text_at("id")).json_at("steps.4")
      == `{"step":5,"note":"Circulate.","open_valves":["V2","V3","V5"],`
        + `"holding_mixture":["tank","inlet","still","pump line"],"still_heater":"on"}`
  })
}

test "the sheet says what a step recovers, and which step records condensation" {
  with_server(() => {
    sheet = sheet_for([
      `{"open": ["V1", "V5"], "recovered": []}`,
      `{"close": ["V1", "V5"], "recovered": ["pump line", "inlet", "pump line"], `
        + `"condensation_complete": false}`,
      `{"condensation_complete": true}`,
      `{"still_heater": "on"}`,
    ])
    expect sheet.json_at("steps.0")
      == `{"step":1,"open_valves":["V1","V5"],`
        + `"holding_mixture":["tank","inlet","still","pump line"],"still_heater":"off"}`
    expect sheet.json_at("steps.1")
      == `{"step":2,"recovered_volumes":["inlet","pump line"],"open_valves":[],` + lines_empty
    expect sheet.json_at("steps.2")
      == `{"step":3,"condensation_complete":true,"open_valves":[],` + lines_empty
    expect sheet.json_at("steps.3")
      == `{"step":4,"open_valves":[],"holding_mixture":["tank","still"],"still_heater":"on"}`
  })
}

test "the sheet has pulsed valves on the step that pulses them, and on no other" {
  with_server(() => {
    burp = `{"pulse": ["V4"], "note": "Burp the lines."}`
    sheet = sheet_for([`{"open": ["V5"]}`, burp, `{"open": ["V1"]}`])
    expect sheet.json_at("steps.0") == `{"step":1,"open_valves":["V5"],` + lines_empty
    expect sheet.json_at("steps.1")
      == `{"step":2,"note":"Burp the lines.","open_valves":["V5"],"pulsed_valves":["V4"],`
        + lines_empty
    expect sheet.json_at("steps.2")
      == `{"step":3,"open_valves":["V1","V5"],`
        + `"holding_mixture":["tank","inlet","still","pump line"],"still_heater":"off"}`
  })
}

test "a valve that's pulsed twice is shown once, and an empty pulse is none" {
  with_server(() => {
    sheet = sheet_for([`{"pulse": ["V5", "V4", "V5"]}`, `{"pulse": []}`])
    expect sheet.json_at("steps.0")
      == `{"step":1,"open_valves":[],"pulsed_valves":["V4","V5"],` + lines_empty
    expect sheet.json_at("steps.1") == `{"step":2,"open_valves":[],` + lines_empty
  })
}

test "an open valve is shown closed from the step that pulses it" {
  with_server(() => {
    sheet = sheet_for([`{"open": ["V4", "V5"]}`, `{"pulse": ["V4"]}`, `{"open": ["V2"]}`])
    expect sheet.json_at("steps.1")
      == `{"step":2,"open_valves":["V5"],"pulsed_valves":["V4"],` + lines_empty
    expect sheet.json_at("steps.2.open_valves") == `["V2","V5"]`
  })
}

test "a recovered line may be burped, and its sheet is the same after a restart" {
  with_server(() => {
    recipe = recipe_file([
      `{"open": ["V1", "V5"]}`,
      `{"close": ["V1"], "recovered": ["inlet", "pump line"]}`,
      `{"pulse": ["V4"]}`,
      `{"open": ["V2"]}`,
    ])
    reply = upload(recipe)
    expect reply.status() == 201
    sheet = sheet_of(reply.text_at("id"))
    expect sheet.json_at("steps.2")
      == `{"step":3,"open_valves":["V5"],"pulsed_valves":["V4"],` + lines_empty

    kill()
    start([])
    expect sheet_of(reply.text_at("id")).body == sheet.body
  })
}

test "a step may pulse, record condensation and heat the still" {
  with_server(() => {
    step = `{"pulse": ["V4"], "still_heater": "on", "condensation_complete": true}`
    expect sheet_for([step]).json_at("steps.0")
      == `{"step":1,"condensation_complete":true,"open_valves":[],"pulsed_valves":["V4"],`
        + `"holding_mixture":["tank","still"],"still_heater":"on"}`
  })
}

test "a heater that a step sets to null stays as it was" {
  with_server(() => {
    sheet = sheet_for([
      `{"condensation_complete":true,"still_heater":"on"}`,
      `{"still_heater":null}`,
      `{"still_heater":"off"}`,
    ])
    expect List.filled_by(3, at => sheet.text_at("steps.{at}.still_heater")) == ["on", "on", "off"]
  })
}

test "the sheet has 50 steps at a time, from any of the recipe's steps and no others" {
  with_server(() => {
    id = upload(recipe_file(List.filled(120, `{}`))).text_at("id")
    for (query, first, last, next) in [
      ("", 1, 50, "51"),
      ("?from=51", 51, 100, "101"),
      ("?from=71", 71, 120, "null"),
      ("?from=120", 120, 120, "null"),
    ] {
      page = sheet_of(id, query)
      expect page.int_at("steps.size") == last - first + 1 and page.json_at("next") == next
      for step in first..=last { expect page.int_at("steps.{step - first}.step") == step }
    }

    for from in ["0", "121", "zz", "-1", "1.5", "", "99999999999999999999"] {
      expect sheet_of(id, "?from={from}").status() == 400
    }
  })
}

// The search for a sheet's files works out their size on the disk, which goes by chunks of 64 KiB.
test "a sheet is the same when its files are padded to the edge of a chunk" {
  size = each(65_535, 65_536, 65_537, 131_072)
  with_server(() => {
    sheet = sheet_of(upload(example_safe).text_at("id"))
    padded = upload(example_safe.pad_end(size), plant.pad_end(size))
    expect padded.status() == 201
    expect sheet.status() == 200 and sheet_of(padded.text_at("id")).body == sheet.body
  })
}

test "operators can read a sheet while engineers send its files again" {
  with_server(() => {
    id = upload(recovering_recipe()).text_at("id")
    sheet = sheet_of(id).body
    simulate(only: [], () => {
      _ = tasks.map_index(3, number => {
        for _ in 0..4 {
          if number == 0 {
            expect upload(recovering_recipe()).status() == 200
          } else {
            expect sheet_of(id).body == sheet
          }
        }
      })
    })
  })
}

test "a sheet that takes too long says to try again, and not that a file is lost" {
  with_server(() => {
    id = upload(safe_recipe()).text_at("id")
    set_disk_fault(:stalled(path_holding(each(safe_recipe(), Text(plant)))))
    (reply, _) = tasks.all(
      () => anonymous().with_timeout(1m).get("/reviews/{id}/steps"),
      () => {
        wait(26s)
        set_disk_fault(:ok)
      },
    )

    expect reply.status() == 503 and reply.text_at("error") == "unavailable"
    expect sheet_of(id).status() == 200
  })
}

test "whatever fails, a sheet that's served is the right one" {
  with_server(() => {
    id = upload(recovering_recipe()).text_at("id")
    sheet = sheet_of(id).body

    // A request that's stopped gets the library's own reply, whatever its handler does.
    reply = simulate(except: [:task_panic], () => sheet_of(id))
    if reply.end is :status(status) { expect status == 503 or reply.body == sheet }
  })
}
