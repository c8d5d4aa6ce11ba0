// These tests run the real server on a simulated network, disk and clock.
import multipart
import server/scenarios { Reply, anonymous, wait }
import ./samples { plant, recipe_file }

with scenarios

fn with_server(scenario: fn()) { scenarios.run(main, scenario) }

fn post_form(parts: [multipart.Part]) -> Reply {
  form = multipart.encode(parts)
  anonymous()
    .with_header("content-type", form.content_type)
    .call_with_bytes("POST", "/reviews", form.body)
}

fn upload(recipe: Str, map: Str = plant) -> Reply {
  post_form([
    :file("recipe", "recipe.json", "application/json", recipe),
    :file("valve_map", "map.json", "application/json", map),
  ])
}

// Each number gives a different file.
fn safe_recipe(number: Int = 0) -> Text {
  recipe_file([`{"open": ["V1", "V2"]}`, `{"condensation_complete": true, "still_heater": "on"}`])
    .replace("Cooldown", "Cooldown {number}")
}

fn stored_count() -> Int { anonymous().get("/reviews").int_at("reviews.size") }

test "a new server has no reviews" {
  with_server(() => {
    expect anonymous().get("/reviews").body == `{"reviews":[],"next":null}`
  })
}

test "a safe recipe is accepted and listed" {
  with_server(() => {
    reply = upload(safe_recipe())
    expect reply.status() == 201
    expect reply.text_at("name") == "Cooldown 0" and reply.int_at("step_count") == 2
    expect anonymous().get("/reviews").json_at("reviews.0") == reply.body
  })
}

test "a leak is rejected with its step and its chain, and nothing is stored" {
  with_server(() => {
    reply = upload(recipe_file([`{"open": ["V4", "V5"]}`, `{"open": ["V1"]}`, `{"open": ["V3"]}`]))
    expect reply.status() == 422 and reply.text_at("error") == "mixture_to_exhaust"
    expect reply.int_at("step") == 2
    expect reply.json_at("valves") == `["V1","V5","V4"]`
    expect reply.json_at("volumes") == `["tank","inlet","pump line","exhaust"]`
    expect reply.text_at("message") == "Step 2 opens tank to the pump exhaust through V1, V5, V4."
    expect stored_count() == 0
  })
}

test "an early heater is rejected with its step, and nothing is stored" {
  with_server(() => {
    reply = upload(recipe_file([`{}`, `{"still_heater": "on"}`, `{"condensation_complete": true}`]))
    expect reply.status() == 422 and reply.text_at("error") == "early_heater"
    expect reply.int_at("step") == 2 and reply.json_at("valves") == "[]"
    expect stored_count() == 0
  })
}

test "unknown valves are refused by name, and nothing is stored" {
  with_server(() => {
    reply = upload(recipe_file([`{"open": ["V1", "V7"]}`, `{"close": ["V8", "V7"]}`]))
    expect reply.status() == 422 and reply.text_at("error") == "unknown_valves"
    expect reply.json_at("valves") == `["V7","V8"]`
    expect stored_count() == 0
  })
}

test "a malformed file is refused with the reason" {
  with_server(() => {
    recipe = upload(recipe_file([`{"opne": ["V1"]}`]))
    expect recipe.status() == 400 and recipe.text_at("error") == "bad_recipe"
    expect recipe.text_at("message").contains("opne")

    map = upload(safe_recipe(), plant.replace("V5", "V1"))
    expect map.status() == 400 and map.text_at("error") == "bad_valve_map"
    expect map.text_at("message") == "the valve V1 is listed twice"
    expect stored_count() == 0
  })
}

test "an upload is a form with exactly one of each file" {
  with_server(() => {
    text = safe_recipe()
    recipe = multipart.Part.file("recipe", "recipe.json", "", text)
    map = multipart.Part.file("valve_map", "map.json", "", plant)
    expect post_form([recipe]).text_at("message") == "the form needs a file called valve_map"
    expect post_form([map]).text_at("message") == "the form needs a file called recipe"
    expect post_form([recipe, recipe, map]).status() == 400
    expect anonymous().post("/reviews", text).status() == 415
    expect upload(text + " ".repeat(2_000_000)).status() == 413
    expect stored_count() == 0
  })
}

test "the same files are one review, and another map makes another" {
  with_server(() => {
    first = upload(safe_recipe())
    wait(1h)
    again = upload(safe_recipe())
    expect again.status() == 200 and again.body == first.body
    expect upload(safe_recipe(), plant.replace("V5", "V6")).status() == 201
    expect stored_count() == 2
  })
}

test "reviews are listed in pages, newest first" {
  with_server(() => {
    for number in 0..3 {
      expect upload(safe_recipe(number)).status() == 201
      wait(1s)
    }

    first = anonymous().get("/reviews?limit=2")
    expect first.text_at("reviews.0.name") == "Cooldown 2"
      and first.text_at("reviews.1.name") == "Cooldown 1"
    last = anonymous().get("/reviews?limit=2&from={first.text_at("next")}")
    expect last.text_at("reviews.0.name") == "Cooldown 0" and last.json_at("next") == "null"
  })
}
