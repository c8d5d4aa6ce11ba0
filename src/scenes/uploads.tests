// Reading an upload's form and files, and refusing those that can't be reviewed.
import multipart
import server/scenarios { anonymous, count_writes_containing }
import ../main { with_server }
import ../samples { plant, recipe_file, safe_recipe }
import ./helpers { post_form, serves, stored_count, upload }

with scenarios

test "an upload is a form with exactly one of each file" {
  with_server(() => {
    text = safe_recipe()
    recipe = multipart.Part.file("recipe", "recipe.json", "", text)
    map = multipart.Part.file("valve_map", "map.json", "", plant)
    expect post_form([recipe]).text_at("message") == "the form needs a file called valve_map"
    expect post_form([map]).text_at("message") == "the form needs a file called recipe"
    expect post_form([recipe, recipe, map]).status() == 400
    expect anonymous().post("/reviews", text).status() == 415
    expect upload(text + " ".repeat(2_000_000)).status() == 413
    expect stored_count() == 0
  })
}

test "the files are found by their fields, whatever else the form has" {
  with_server(() => {
    (recipe, leaky) = (safe_recipe(), recipe_file([`{"open": ["V3", "V4"]}`]))
    reply = post_form([
      :file("draft", "recipe", "application/json", leaky),
      :file("valve_map", "../recipe.json", "text/html", plant),
      :field("comment", "Please hurry"),
      :file("recipe", "valve_map", "", recipe),
    ])

    expect reply.status() == 201 and serves(reply.text_at("id"), recipe)
    expect count_writes_containing("Please hurry") == 0
  })
}

test "a form is refused for a text field that isn't UTF-8, or for having over 1,000 parts" {
  with_server(() => {
    recipe = safe_recipe()
    files: List<multipart.Part> = [
      :file("recipe", "recipe.json", "", recipe),
      :file("valve_map", "map.json", "", plant),
    ]
    comment = multipart.Part.field("comment", "~")

    form = multipart.encode(files + [comment])
    latin_1 = form.body.map(byte => if byte == '~' { u8(0xfc) } else { byte })
    reply = anonymous()
      .with_header("content-type", form.content_type)
      .call_with_bytes("POST", "/reviews", latin_1)
    expect reply.status() == 400 and reply.text_at("field") == "comment"

    expect post_form(files + List.filled(999, comment)).status() == 413
    expect post_form(files + List.filled(998, comment)).status() == 201
  })
}

test "a malformed file is refused with the reason" {
  with_server(() => {
    recipe = upload(recipe_file([`{"opne": ["V1"]}`]))
    expect recipe.status() == 400 and recipe.text_at("error") == "bad_recipe"
    expect recipe.text_at("message").contains("opne")

    map = upload(safe_recipe(), plant.replace("V5", "V1"))
    expect map.status() == 400 and map.text_at("error") == "bad_valve_map"
    expect map.text_at("message") == "the valve V1 is listed twice"
    expect stored_count() == 0
  })
}

test "a list of valves can't be null" {
  with_server(() => {
    reply = upload(recipe_file([`{"open":null}`]))
    expect reply.status() == 400 and reply.text_at("error") == "bad_recipe"
  })
}

test "a malformed recipe is reported before a malformed map, and that before an unknown valve" {
  with_server(() => {
    both = upload("[]", "[]")
    expect both.status() == 400 and both.text_at("error") == "bad_recipe"

    map = upload(recipe_file([`{"open":["V9"]}`]), "[]")
    expect map.status() == 400 and map.text_at("error") == "bad_valve_map"
  })
}

// Returns a name of this many bytes, which ends in a letter that takes two.
fn name_of_size(size: Size) -> Text { "x".repeat(size - 2) + "ü" }

test "a recipe, a valve and a volume may each have a name of 1 or 200 bytes" {
  name = each(Text("x"), name_of_size(200))
  with_server(() => {
    expect upload(safe_recipe().replace("Cooldown 0", name)).text_at("name") == name

    map = plant.replace("V4", name).replace("pump line", name)
    leak = upload(recipe_file([`{"open": ["V3", "V4"]}`]).replace("V4", name), map)
    expect leak.text_at("valves.1") == name and leak.text_at("volumes.1") == name
  })
}

test "a name of 0 or 201 bytes is refused, wherever it is" {
  name = each(Text(""), name_of_size(201))
  with_server(() => {
    for recipe in [
      safe_recipe().replace("Cooldown 0", name),
      recipe_file([`{"open": ["V1"]}`]).replace("V1", name),
      recipe_file([`{"close": ["V1"]}`]).replace("V1", name),
      recipe_file([`{"pulse": ["V1"]}`]).replace("V1", name),
      recipe_file([`{"recovered": ["inlet"]}`]).replace("inlet", name),
    ] {
      reply = upload(recipe)
      expect reply.status() == 400 and reply.text_at("error") == "bad_recipe"
    }

    for map in [plant.replace("V5", name), plant.replace("inlet", name)] {
      reply = upload(safe_recipe(), map)
      expect reply.status() == 400 and reply.text_at("error") == "bad_valve_map"
    }

    expect stored_count() == 0
  })
}

test "unknown valves are refused by name, and nothing is stored" {
  with_server(() => {
    reply = upload(recipe_file([`{"open": ["V1", "V7"]}`, `{"close": ["V8", "V7"]}`]))
    expect reply.status() == 422 and reply.text_at("error") == "unknown_valves"
    expect reply.json_at("valves") == `["V7","V8"]`
    expect stored_count() == 0
  })
}

test "unknown volumes are refused by name, after unknown valves and before any unsafe step" {
  with_server(() => {
    step = `{"open": ["V3", "V4"], "recovered": ["trap", "Inlet", "trap"]}`
    reply = upload(recipe_file([step]))
    expect reply.status() == 422
    expect reply.body
      == `{"error":"unknown_volumes",`
        + `"message":"The recipe recovers volumes that aren't in the valve map.",`
        + `"volumes":["trap","Inlet"]}`

    later = `{"recovered": ["inlet", "V1", "trap"]}`
    expect upload(recipe_file([step, later])).json_at("volumes") == `["trap","Inlet","V1"]`
    expect upload(recipe_file([step.replace(`"V4"`, `"V4", "V9"`)])).text_at("error")
      == "unknown_valves"
    expect stored_count() == 0
  })
}
