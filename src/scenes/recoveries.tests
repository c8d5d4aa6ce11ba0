// Which recoveries are accepted, and what's said of the others.
import server/scenarios
import ../main { with_server }
import ../samples { recipe_file, recovering_recipe, refilling_steps }
import ./helpers { rejection_of, upload }

with scenarios

const still_is_pumped = "anything, since still has an open path to the tank when the step begins."

fn opens_on_tank_side(valve: Str) -> Text {
  "anything, since it opens or pulses {valve}, which has an end on the tank's side."
}

fn shuts_off(volume: Str) -> Text {
  "anything, since it shuts {volume} off from the tank without recovering it."
}

test "a line that's been recovered may be pumped out" {
  with_server(() => { expect upload(recovering_recipe()).status() == 201 })
}

test "a recovery that no order of moves can undo is accepted" {
  (fill, pump_out) = (`{"open": ["V1"]}`, `{"open": ["V4", "V5"]}`)
  recover = `{"close": ["V1"], "recovered": ["inlet"]}`
  recipes = [
    // The still is shut off first.
    recipe_file([`{"open": ["V1", "V2"]}`, `{"close": ["V2"]}`, recover, pump_out]),

    // The inlet stays open to the tank.
    recipe_file([
      `{"open": ["V1", "V5"]}`,
      `{"close": ["V5"], "recovered": ["pump line"]}`,
      `{"open": ["V4"]}`,
    ]),

    // Pulsing a valve that's open already only closes it, and opening one does nothing.
    recipe_file([fill, `{"pulse": ["V1"], "recovered": ["inlet"]}`, pump_out]),
    recipe_file([
      `{"open": ["V1", "V5"]}`,
      `{"open": ["V1"], "close": ["V5"], "recovered": ["pump line"]}`,
    ]),

    // V3 has no end on the tank's side.
    recipe_file([fill, `{"close": ["V1"], "open": ["V3"], "recovered": ["inlet"]}`]),
  ]

  with_server(() => {
    for recipe in recipes { expect upload(recipe).status() == 201 }
  })
}

test "a recovered volume may be filled again, and that later step is the one that's named" {
  with_server(() => {
    expect rejection_of([
      `{"open": ["V1"]}`,
      `{"close": ["V1"], "recovered": ["inlet"]}`,
      `{"open": ["V2"]}`,
      `{"close": ["V2"]}`,
      `{"open": ["V4", "V5"], "still_heater": "on"}`,
    ]) == :trapped_mixture(5, ["V5", "V4"], ["inlet", "pump line", "exhaust"], filled_at: 3)
  })
}

test "a recovery doesn't make its own step safe, and a bad one is reported after a leak" {
  with_server(() => {
    (fill, shut) = (`{"open": ["V1", "V5"]}`, `{"close": ["V1"]}`)
    hasty = `{"close": ["V1"], "open": ["V4"], "recovered": ["inlet", "pump line"]}`
    expect rejection_of([fill, hasty])
      == :unsafe_changeover(2, ["V1", "V5", "V4"], ["tank", "inlet", "pump line", "exhaust"])
    expect rejection_of([fill, shut, `{"open": ["V4"], "recovered": ["pump line"]}`])
      == :trapped_mixture(3, ["V4"], ["pump line", "exhaust"], filled_at: 1)
  })
}

test "a recovered volume has to be open to the tank when its step begins" {
  no_path = "which has no open path to the tank when the step begins."
  with_server(() => {
    expect rejection_of([`{"open": ["V3"]}`, `{"close": ["V3"], "recovered": ["pump line"]}`])
      == :bad_recovery(2, ["pump line"], "pump line, {no_path}")
    expect rejection_of([`{}`, `{"recovered": ["pump line", "exhaust", "inlet", "pump line"]}`])
      == :bad_recovery(2, ["pump line", "exhaust", "inlet"], "pump line, {no_path}")
  })
}

test "a recovered volume has to be shut off once its step is done" {
  fill = `{"open": ["V1", "V5"]}`
  with_server(() => {
    expect rejection_of([fill, `{"recovered": ["pump line"]}`]) == :bad_recovery(
      2,
      ["pump line"],
      "pump line, which has an open path to inlet once the step is done.",
    )
    expect rejection_of([fill, `{"close": ["V1"], "recovered": ["pump line"]}`])
      == :bad_recovery(2, ["pump line"], shuts_off("inlet"))
    expect rejection_of([fill, `{"recovered": ["pump line", "inlet"]}`]) == :bad_recovery(
      2,
      ["pump line", "inlet"],
      "pump line, which has an open path to tank once the step is done.",
    )
    expect rejection_of([
      `{"open": ["V1", "V2"]}`,
      `{"close": ["V1"], "recovered": ["inlet", "still"]}`,
    ]) == :bad_recovery(2, ["inlet", "still"], still_is_pumped)
  })
}

test "the tank and the still can't be recovered, which is reported ahead of the heater" {
  with_server(() => {
    step = `{"close": ["V1", "V2"], "recovered": ["still", "inlet"], "still_heater": "on"}`
    expect rejection_of([`{"open": ["V1", "V2"]}`, step])
      == :bad_recovery(2, ["still", "inlet"], still_is_pumped)
    expect rejection_of([`{"open": ["V1"]}`, step])
      == :bad_recovery(2, ["still"], "still, which always holds mixture.")
    expect rejection_of([`{}`, `{"recovered": ["tank"]}`])
      == :bad_recovery(2, ["tank"], "tank, which always holds mixture.")
  })
}

test "nothing is recovered while the still is on the tank's side" {
  with_server(() => {
    beside_still = [
      `{"open": ["V1", "V2"]}`,
      `{"close": ["V1", "V2"], "recovered": ["inlet"]}`,
      `{"open": ["V4", "V5"]}`,
    ]
    expect rejection_of(beside_still) == :bad_recovery(2, ["inlet"], still_is_pumped)

    through_still = [
      `{"open": ["V1", "V2", "V3"]}`,
      `{"close": ["V3"], "recovered": ["pump line"]}`,
      `{"open": ["V4"]}`,
    ]
    expect rejection_of(through_still) == :bad_recovery(2, ["pump line"], still_is_pumped)
  })
}

test "a step that recovers can't open or pulse a shut valve on the tank's side" {
  with_server(() => {
    expect rejection_of(refilling_steps) == :bad_recovery(2, ["inlet"], opens_on_tank_side("V2"))
    for move in ["pulse", "open"] {
      step = `{"close": ["V1"], "pulse": ["V5"], "recovered": ["inlet"]}`.replace("pulse", move)
      expect rejection_of([`{"open": ["V1"]}`, step])
        == :bad_recovery(2, ["inlet"], opens_on_tank_side("V5"))
    }
  })
}

test "a step that recovers can't shut a volume off from the tank without listing it" {
  with_server(() => {
    steps = [`{"open": ["V1", "V5"]}`, `{"close": ["V1", "V5"], "recovered": ["inlet"]}`]
    expect rejection_of(steps) == :bad_recovery(2, ["inlet"], shuts_off("pump line"))
  })
}

test "a pulse can shut off a recovered volume, but doesn't give it a path to the tank" {
  recover = `{"pulse": ["V1"], "recovered": ["inlet"]}`
  with_server(() => {
    expect rejection_of([`{}`, recover]) == :bad_recovery(2, ["inlet"], opens_on_tank_side("V1"))
    expect upload(recipe_file([`{"open": ["V1"]}`, recover, `{"open": ["V4", "V5"]}`])).status()
      == 201
  })
}
