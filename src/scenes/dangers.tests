// Recipes that lose mixture or heat the still too early, and which danger is reported.
import server/scenarios { count_writes_containing }
import ../main { with_server }
import ../samples { hasty_recipe, recipe_file, trapping_recipe }
import ./helpers {
  Rejection, expect_hasty_rejection, rejection_of, stored_count, trapping_refusal, upload,
}

with scenarios

test "a leak is rejected with its step and its chain, and nothing is stored" {
  with_server(() => {
    reply = upload(recipe_file([`{"open": ["V4", "V5"]}`, `{"open": ["V1"]}`, `{"open": ["V3"]}`]))
    expect reply.status() == 422 and reply.text_at("error") == "mixture_to_exhaust"
    expect reply.int_at("step") == 2
    expect reply.json_at("valves") == `["V1","V5","V4"]`
    expect reply.json_at("volumes") == `["tank","inlet","pump line","exhaust"]`
    expect reply.text_at("message") == "Step 2 opens tank to the pump exhaust through V1, V5, V4."
    expect stored_count() == 0
  })
}

test "a leak from the still is named from the still, and ahead of that step's early heater" {
  with_server(() => {
    steps = [`{"open": ["V4"]}`, `{}`, `{"open": ["V5"]}`, `{"open": ["V2"], "still_heater": "on"}`]
    reply = upload(recipe_file(steps))
    expect reply.status() == 422 and reply.text_at("error") == "mixture_to_exhaust"
    expect reply.int_at("step") == 4
    expect reply.json_at("valves") == `["V2","V5","V4"]`
    expect reply.json_at("volumes") == `["still","inlet","pump line","exhaust"]`
    expect reply.text_at("message") == "Step 4 opens still to the pump exhaust through V2, V5, V4."
  })
}

test "a path that stays open is reported, though a shorter one is open while the valves move" {
  with_server(() => {
    expect rejection_of([`{"open": ["V3"]}`, `{"close": ["V3"], "open": ["V1", "V5", "V4"]}`])
      == :mixture_to_exhaust(2, ["V1", "V5", "V4"], ["tank", "inlet", "pump line", "exhaust"])
  })
}

test "a leak from the tank or the still is reported, though trapped mixture is nearer" {
  with_server(() => {
    (fill, shut) = (`{"open": ["V1", "V5"]}`, `{"close": ["V1"]}`)
    expect rejection_of([fill, shut, `{"open": ["V2", "V4"]}`])
      == :mixture_to_exhaust(3, ["V2", "V5", "V4"], ["still", "inlet", "pump line", "exhaust"])
  })
}

test "a step that can leak while its valves move is rejected, and nothing is stored" {
  with_server(() => {
    expect_hasty_rejection(upload(hasty_recipe()))
    expect stored_count() == 0 and count_writes_containing("Cooldown") == 0
  })
}

test "writing close first doesn't make a step safe, but closing in a step of its own does" {
  with_server(() => {
    pump_out = `{"open": ["V4", "V5"]}`
    expect_hasty_rejection(upload(recipe_file([pump_out, `{"close": ["V4"], "open": ["V1"]}`])))
    expect upload(recipe_file([pump_out, `{"close": ["V4"]}`, `{"open": ["V1"]}`])).status() == 201
  })
}

test "a step may open and close valves where no order can leak" {
  steps = each(
    [`{"open": ["V1"]}`, `{"close": ["V1"], "open": ["V2"]}`],
    [`{"open": ["V5"]}`, `{"close": ["V1"], "open": ["V4"]}`],  // V1 was never open.
  )

  with_server(() => { expect upload(recipe_file(steps)).status() == 201 })
}

test "a changeover is reported ahead of its step's heater and a later leak, but not an earlier step" {
  with_server(() => {
    (fill, swap_over) = (`{"open": ["V3"]}`, `{"close": ["V3"], "open": ["V4"]}`)
    changeover = Rejection.unsafe_changeover(2, ["V3", "V4"], ["still", "pump line", "exhaust"])
    expect rejection_of([fill, `{"close": ["V3"], "open": ["V4"], "still_heater": "on"}`])
      == changeover
    expect rejection_of([fill, swap_over, fill]) == changeover
    expect rejection_of([`{"open": ["V3"], "still_heater": "on"}`, swap_over]) == :early_heater(1)
  })
}

test "a line that's filled, shut off and pumped out is rejected, and nothing is stored" {
  with_server(() => {
    reply = upload(trapping_recipe())
    expect reply.status() == 422 and reply.body == trapping_refusal
    expect stored_count() == 0 and count_writes_containing("Cooldown") == 0
  })
}

test "mixture is followed from one closed volume into the next" {
  with_server(() => {
    expect rejection_of([
      `{"open": ["V1"]}`,
      `{"close": ["V1"]}`,
      `{"open": ["V5"]}`,
      `{"close": ["V5"]}`,
      `{"open": ["V4"]}`,
    ]) == :trapped_mixture(5, ["V4"], ["pump line", "exhaust"], filled_at: 3)
  })
}

test "a line can fill while a step's valves move" {
  with_server(() => {
    expect rejection_of([
      `{"open": ["V5"]}`,
      `{"open": ["V1"], "close": ["V5"]}`,
      `{"open": ["V4"]}`,
    ]) == :trapped_mixture(3, ["V4"], ["pump line", "exhaust"], filled_at: 2)
  })
}

test "an early heater is rejected with its step, and nothing is stored" {
  with_server(() => {
    reply = upload(recipe_file([`{}`, `{"still_heater": "on"}`, `{"condensation_complete": true}`]))
    expect reply.status() == 422 and reply.text_at("error") == "early_heater"
    expect reply.int_at("step") == 2 and reply.json_at("valves") == "[]"
    expect stored_count() == 0
  })
}
