// Valves that a step opens for a moment. recoveries.tests has pulses in a step that recovers.
import server/scenarios
import ../main { with_server }
import ../samples { recipe_file }
import ./helpers { expect_hasty_rejection, rejection_of, stored_count, upload }

with scenarios

test "a pulsed valve stays closed, where one that's opened would leak later" {
  burp = recipe_file([
    `{"open": ["V5"]}`,
    `{"pulse": ["V4"], "note": "Burp the lines."}`,
    `{"open": ["V1"]}`,
  ])
  with_server(() => {
    reply = upload(burp)
    expect reply.status() == 201 and reply.int_at("step_count") == 3

    leak = upload(burp.replace("pulse", "open"))
    expect leak.text_at("error") == "mixture_to_exhaust" and leak.int_at("step") == 3
  })
}

test "a pulse that can open the tank or the still to the exhaust is rejected" {
  with_server(() => {
    expect_hasty_rejection(upload(recipe_file([`{"open": ["V1", "V5"]}`, `{"pulse": ["V4"]}`])))

    // It may be open along with the step's other pulses, and whatever the step opens or closes.
    for (first, second) in [
      (`{}`, `{"pulse": ["V3", "V4"]}`),
      (`{}`, `{"open": ["V4"], "pulse": ["V3"]}`),
      (`{"open": ["V4"]}`, `{"close": ["V4"], "pulse": ["V3"]}`),
      (`{"open": ["V3"]}`, `{"open": ["V4"], "pulse": ["V3"]}`),
    ] {
      expect rejection_of([first, second])
        == :unsafe_changeover(2, ["V3", "V4"], ["still", "pump line", "exhaust"])
    }

    expect stored_count() == 0
  })
}

test "a pulse can fill a line, and can vent one that's been filled" {
  with_server(() => {
    expect rejection_of([`{"pulse": ["V3"]}`, `{"open": ["V4"]}`])
      == :trapped_mixture(2, ["V4"], ["pump line", "exhaust"], filled_at: 1)
    expect rejection_of([`{"open": ["V1", "V5"]}`, `{"close": ["V1"]}`, `{"pulse": ["V4"]}`])
      == :trapped_mixture(3, ["V4"], ["pump line", "exhaust"], filled_at: 1)
    expect rejection_of([`{"pulse": ["V1"]}`, `{"pulse": ["V5"]}`, `{"pulse": ["V4"]}`])
      == :trapped_mixture(3, ["V4"], ["pump line", "exhaust"], filled_at: 2)
  })
}

test "a pulse doesn't excuse its step's early heater" {
  with_server(() => {
    expect rejection_of([`{"pulse": ["V4"], "still_heater": "on"}`]) == :early_heater(1)
  })
}

test "a malformed pulse is refused, and so is one of an unknown valve" {
  with_server(() => {
    for step in [`{"open": ["V4"], "pulse": ["V5", "V4"]}`, `{"close": ["V4"], "pulse": ["V4"]}`] {
      reply = upload(recipe_file([`{}`, step]))
      expect reply.status() == 400 and reply.text_at("error") == "bad_recipe"
      expect reply.text_at("message").contains("step 2") and reply.text_at("message").contains("V4")
    }

    no_list = upload(recipe_file([`{"pulse": "V4"}`]))
    expect no_list.status() == 400 and no_list.text_at("error") == "bad_recipe"

    unknown = upload(recipe_file([`{"pulse": ["V9", "V4"]}`, `{"open": ["V8"], "pulse": ["V9"]}`]))
    expect unknown.status() == 422 and unknown.text_at("error") == "unknown_valves"
    expect unknown.json_at("valves") == `["V9","V8"]`
    expect stored_count() == 0
  })
}
