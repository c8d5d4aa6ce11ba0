// Checks the reply and the sheet for drawn plants and recipes against a plain model. The model is
// written from README.md, and shares no code with the review.
import json
import random
import server/scenarios { Reply }
import ../main { with_server }
import ../samples { recipe_file }
import ../small_plants { Pipe, Place, distance_to_exhaust, map_file, places_in_map, spread_fully }
import ./helpers { serves, sheet_of, stored_count, upload }

with scenarios

type Move = leave | open | close | pulse

// What a step does to each valve and to the heater, whether it records condensation, and what it
// recovers.
data DrawnStep { moves: List<Move>, heats: Bool?, condenses: Bool, recovers: List<Place> = [] }

fn DrawnStep.valves_that(self, move: Move, valve_count: Size) -> List<Text> {
  valves = List.filled_by(valve_count, at => (@moves[at], "V{at}"))
  valves.filter(valve => valve.0 == move).map(valve => valve.1)
}

fn DrawnStep.json(self, valve_count: Size) -> Text {
  var step = json.object()
    .put("open", @valves_that(:open, valve_count))
    .put("close", @valves_that(:close, valve_count))
    .put("recovered", @recovers)
    .put("condensation_complete", @condenses)
  if @moves.has(:pulse) { step = step.put("pulse", @valves_that(:pulse, valve_count)) }
  if @heats is some(is_on) {
    step = step.put("still_heater", if is_on { "on" } else { "off" })
  }

  step.finish()
}

// The open valves' pipes, by the valves' names.
type OpenPipes = Map<Text, Pipe>

// Returns the state that each choice of this step's moves leaves. The last is that of all of them.
fn DrawnStep.states_from(self, before: OpenPipes, pipes: [Pipe]) -> List<OpenPipes> {
  var states: List<OpenPipes> = [before]
  for number, pipe in pipes {
    if @moves[number] is :leave { continue }

    // A pulsed valve may not have moved yet, or be open, or have closed again.
    var moved = copy states
    if @moves[number] is :open | :pulse {
      for edit open in moved { open["V{number}"] = pipe }
      states.extend(moved)
    }

    if @moves[number] is :close | :pulse {
      for edit open in moved { _ = open.swap_remove("V{number}") }
      states.extend(moved)
    }
  }

  states
}

// Returns why this step can't recover anything, if it lists something and that's so.
fn DrawnStep.pumping_fault(self, pipes: [Pipe], before: OpenPipes, after: OpenPipes) -> Text? {
  if @recovers.is_empty() { return none }

  tank_side = spread_fully(before.values(), [:tank])
  if tank_side.has(:still) {
    return "still has an open path to the tank when the step begins"
  }

  for number, (a, b) in pipes {
    was_shut = not before.has("V{number}")
    if @moves[number] is :open | :pulse and was_shut and (tank_side.has(a) or tank_side.has(b)) {
      return "it opens or pulses V{number}, which has an end on the tank's side"
    }
  }

  stranded = try places_in_map.first_where(place => {
    tank_side.has(place)
      and not @recovers.has(place)
      and not spread_fully(after.values(), [place]).has(:tank)
  })

  "it shuts {stranded.name} off from the tank without recovering it"
}

// Returns the places that this step lists and can't recover, once each.
fn DrawnStep.bad_recoveries(self, before: OpenPipes, after: OpenPipes) -> List<Place> {
  var bad = List<Place>()
  for place in @recovers {
    had_path = spread_fully(before.values(), [place]).has(:tank)
    is_shut_off = spread_fully(after.values(), [place])
      .all(joined => joined is not :tank | :still and @recovers.has(joined))
    if place is :tank | :still or not had_path or not is_shut_off { bad.push_unique(place) }
  }

  bad
}

// The places that hold mixture, and the step in which each was filled.
type Holding = Map<Place, Int>

fn held_at_first() -> Holding { Map.of_pairs([(Place.tank, 0), (Place.still, 0)]) }

// Follows the reply's chain as an engineer would, by its names. It has to be a shortest one from
// any of `sources`, and to be open in one of `states`.
fn expect_leak(
  reply: Reply,
  error: Str,
  step: Int,
  states: [OpenPipes],
  distance: Int,
  sources: Holding = held_at_first(),
) {
  expect reply.status() == 422 and reply.text_at("error") == error
  expect reply.int_at("step") == step

  valves = json.decode<List<Text>>(reply.json_at("valves"))
  volumes = json.decode<List<Place>>(reply.json_at("volumes"))
  expect valves.size == distance and volumes.size == distance + 1
  expect sources.has(volumes[0]) and volumes[distance] is :exhaust
  open = states.first_where(state => valves.all(valve => state.has(valve)))
    else panic("the chain's valves are never open together")
  for at, valve in valves {
    (from, to) = (volumes[at], volumes[at + 1])
    expect open.get(valve) is some(pipe) and (pipe == (from, to) or pipe == (to, from))
  }

  path = "{volumes[0].name} to the pump exhaust through {valves.join(", ")}"
  if error == "trapped_mixture" {
    expect sources.get(volumes[0]) == reply.int_at("filled_at")
    expect reply.text_at("message")
      == "Step {step} can open {path}, and {volumes[0].name} has held mixture since step "
        + "{reply.int_at("filled_at")}. Recover it first."
    return
  }

  expect not reply.contains("filled_at")
  expect reply.text_at("message")
    == if error == "mixture_to_exhaust" {
      "Step {step} opens {path}."
    } else {
      "Step {step} can open {path} while its valves move. Close first, in a step of its own."
    }
}

// Uploads the recipe, and expects the reply and the sheet that README.md gives it. Returns whether
// it's stored.
fn upload_and_check(pipes: [Pipe], steps: [DrawnStep]) -> Bool {
  written = steps.map(step => step.json(pipes.size))
  recipe = recipe_file(written.map(step => step[..]))
  reply = upload(recipe, map_file(pipes))

  var open = OpenPipes(), holding = held_at_first(), heats = false, is_condensed = false
  var rows = List<Text>()
  for at, step in steps {
    states = step.states_from(open, pipes)
    open = states[states.size - 1]
    bad = step.bad_recoveries(states[0], open)
    heats = step.heats else heats
    is_condensed = is_condensed or step.condenses
    if distance_to_exhaust(open.values()) is some(distance) {
      expect_leak(reply, "mixture_to_exhaust", at + 1, [open], distance)
      return false
    }

    if states.filter_map(state => distance_to_exhaust(state.values())).min() is some(distance) {
      expect_leak(reply, "unsafe_changeover", at + 1, states, distance)
      return false
    }

    held = holding.keys()
    if states.filter_map(state => distance_to_exhaust(state.values(), held)).min()
        is some(distance) {
      expect_leak(reply, "trapped_mixture", at + 1, states, distance, holding)
      return false
    }

    if step.pumping_fault(pipes, states[0], open) is some(fault) {
      var listed = List<Place>()
      for place in step.recovers { listed.push_unique(place) }
      expect reply.status() == 422 and reply.text_at("error") == "bad_recovery"
      expect reply.int_at("step") == at + 1
      expect reply.json_at("valves") == "[]" and reply.json_at("volumes") == json.encode(listed)
      expect reply.text_at("message") == "Step {at + 1} can't recover anything, since {fault}."
      return false
    }

    if not bad.is_empty() {
      expect reply.status() == 422 and reply.text_at("error") == "bad_recovery"
      expect reply.int_at("step") == at + 1
      expect reply.json_at("valves") == "[]" and reply.json_at("volumes") == json.encode(bad)
      expect reply.text_at("message").starts_with("Step {at + 1} can't recover {bad[0].name}, ")
      return false
    }

    for place in states.flat_map(state => spread_fully(state.values(), held)) {
      if not holding.has(place) { holding[place] = at + 1 }
    }

    holding.retain((place, _) => not step.recovers.has(place))
    if heats and not is_condensed {
      expect reply.status() == 422 and reply.text_at("error") == "early_heater"
      expect reply.int_at("step") == at + 1
      expect reply.json_at("valves") == "[]" and reply.json_at("volumes") == "[]"
      expect reply.text_at("message")
        == "Step {at + 1} heats the still before condensation is recorded as complete."
      return false
    }

    var row = json.object().put("step", at + 1)
    recovered = places_in_map.filter(place => step.recovers.has(place))
    if not recovered.is_empty() { row = row.put("recovered_volumes", recovered) }
    if step.condenses { row = row.put("condensation_complete", true) }
    row = row.put("open_valves", open.keys().sorted())
    pulsed = step.valves_that(:pulse, pipes.size)
    if not pulsed.is_empty() { row = row.put("pulsed_valves", pulsed) }
    rows.push(
      row
        .put("holding_mixture", places_in_map.filter(place => holding.has(place)))
        .put("still_heater", if heats { "on" } else { "off" })
        .finish()
    )
  }

  expect reply.status() == 201 and reply.int_at("step_count") == steps.size
  expect sheet_of(reply.text_at("id")).json_at("steps") == "[{rows.join(",")}]"
  expect serves(reply.text_at("id"), recipe, map_file(pipes))
  true
}

// Up to 8 valves, between any two places.
fn draw_pipes(edit rng: random.Rng) -> List<Pipe> {
  List.filled_by(3 + rng.below(6), _ => {
    var places = copy Place.all
    rng.shuffle(edit places)
    (places[0], places[1])
  })
}

// Most steps move only a valve or two, so that a danger can come late, or not at all.
fn draw_steps(edit rng: random.Rng) -> List<DrawnStep> {
  condensed_at = rng.below(8)
  List.filled_by(1 + rng.below(8), at => DrawnStep {
    moves: List.filled_by(8, _ => match rng.below(6) {
      0 => Move.open
      1 => Move.close
      else => Move.leave
    }),
    heats: if rng.below(4) == 0 { rng.below(2) == 0 } else { none },
    condenses: at == condensed_at,
  })
}

test "on any small plant, the reply agrees with a plain model" (seed: u64) {
  with_server(() => {
    var rng = random.new(seed), accepted_count = 0
    for _ in 0..10 {
      if upload_and_check(draw_pipes(edit rng), draw_steps(edit rng)) { accepted_count += 1 }
    }

    expect stored_count() == accepted_count
  })
}

// Steps that are drawn blindly seldom recover anything, or get far enough to vent what they
// trapped. These keep clear of the tank's and the still's leaks, and often shut off and recover
// some of what's open to the tank.
fn draw_recovering_steps(pipes: [Pipe], edit rng: random.Rng) -> List<DrawnStep> {
  var steps = List<DrawnStep>(), open = OpenPipes()
  for _ in 0..16 {
    var step = DrawnStep { moves: List.filled(8, Move.leave), heats: none, condenses: false }
    step.moves[rng.below(pipes.size)] = :close
    step.moves[rng.below(pipes.size)] = :open
    for place in spread_fully(open.values(), [:tank]) {
      if place is :tank | :still or rng.below(2) == 0 { continue }
      step.recovers.push(place)
    }

    for number, (a, b) in pipes {
      is_on_edge = step.recovers.has(a) != step.recovers.has(b)
      if is_on_edge and rng.below(12) > 0 { step.moves[number] = :close }
    }

    if rng.below(40) == 0 { step.recovers.push(Place.all[rng.below(Place.all.size)]) }
    rng.shuffle(edit step.recovers)

    states = step.states_from(open, pipes)
    if states.any(state => distance_to_exhaust(state.values()) is not none) { continue }
    open = states[states.size - 1]

    // Most steps that can't recover anything don't try to, or few recipes would get far.
    if step.pumping_fault(pipes, states[0], open) is not none and rng.below(6) > 0 {
      step.recovers.clear()
    }

    steps.push(step)
  }

  steps + draw_steps(edit rng)[..1]
}

test "on any small plant, recoveries agree with the plain model too" (seed: u64) {
  with_server(() => {
    var rng = random.new(seed)
    for _ in 0..10 {
      pipes = draw_pipes(edit rng)
      _ = upload_and_check(pipes, draw_recovering_steps(pipes, edit rng))
    }
  })
}

// A pulse in place of a close leaves the same valves open, so a recovery stays valid.
fn add_pulses(edit steps: List<DrawnStep>, edit rng: random.Rng) {
  for edit step in steps {
    for edit move in step.moves {
      if rng.below(if move is :close { 3 } else { 16 }) == 0 { move = :pulse }
    }
  }
}

test "on any small plant, pulses agree with the plain model too" (seed: u64, recovers: Bool) {
  with_server(() => {
    var rng = random.new(seed)
    for _ in 0..10 {
      pipes = draw_pipes(edit rng)
      var steps = if recovers {
        draw_recovering_steps(pipes, edit rng)
      } else {
        draw_steps(edit rng)
      }

      add_pulses(edit steps, edit rng)

      // The steps before a refused one are sent by themselves, so that their sheet is checked too.
      for count in 1..=steps.size {
        if not upload_and_check(pipes, steps[..count]) { break }
      }
    }
  })
}
