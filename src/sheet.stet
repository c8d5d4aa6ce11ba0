// The operators' sheet, which gives the state of the plant after each of a recipe's safe steps.
import json { Json }
import ./documents { Name }
import ./recipe { Step, Switch }
import ./review { Verdict }
import ./safety
import ./valve_map { ValveMap }
import ./valve_states
import ./walk { Plant }

const page_size = 50

pub data Row is Json {
  step: Size,
  note: Text? = none,
  recovered_volumes: List<Name>? = none,
  condensation_complete: Bool? = none,
  open_valves: List<Name>,
  pulsed_valves: List<Name>? = none,
  holding_mixture: List<Name>,
  still_heater: Switch,
}

// The verdict is today's, which may not be the one that the files were stored with.
pub data Page { rows: List<Row>, next: Size?, verdict: Verdict }

// Steps are numbered from 1.
pub fn page(recipe_file: [u8], map_file: [u8], from: Size) -> Page {
  proved require from >= 1
  claim terminates
  claim never panics
  claim identical(result.verdict, review.judge(recipe_file, map_file))

  // It has the next 50 of the steps that passed, or as many as are left.
  claim result.rows.size == max(0, min(50, passed_count(result.verdict) - from + 1))
  claim if from + 50 <= passed_count(result.verdict) {
    result.next is some(next) and next == from + 50
  } else {
    result.next is none
  }

  // Each of those is safe, and is shown in the very terms that define what's safe.
  claim every at, row in result.rows {
    steps = recipe.parse(recipe_file).steps
    map = valve_map.parse(map_file)
    row.step == from + at
      and safety.is_safe_through(row.step, steps, map)
      and row.shows(steps[..row.step], map)
  }

  // No valve is shown both as pulsed and as open.
  claim every row in result.rows { row.has_pulses_closed() }

  verdict = review.judge(recipe_file, map_file)
  passed = passed_count(verdict)
  if from > passed { return Page { rows: [], next: none, verdict } }

  cooldown = recipe.parse(recipe_file) catch _ { panic("the review has read it") }
  map = valve_map.parse(map_file) catch _ { panic("the review has read it") }
  last = min(from + page_size - 1, passed)
  rows = rows_of(map, cooldown.steps[..last], from)
  prove every at, row in rows { row.has_pulses_closed() } by {
    pulses_are_shown_closed(row, cooldown.steps[..last][..from + at], map)
  }

  Page { rows, next: if last < passed { last + 1 } else { none }, verdict }
}

// How many steps the review walked through without finding a fault.
fn passed_count(verdict: Verdict) -> Int {
  match verdict {
    :accepted(accepted) => accepted.step_count
    :rejected(rejection) => rejection.hazard.step - 1
    :unknown_valves(_) | :unknown_volumes(_) | :bad_recipe(_) | :bad_valve_map(_) => 0
  }
}

fn rows_of(map: ValveMap, steps: [Step], from: Size) -> List<Row> {
  proved require safety.names_known_valves(steps, map) and safety.names_known_volumes(steps, map)
  proved require 1 <= from <= steps.size and safety.is_safe_through(steps.size, steps, map)
  claim result.size == steps.size - from + 1
  claim every at, row in result { row.step == from + at and row.shows(steps[..from + at], map) }

  var plant = Plant.new(map), rows = List<Row>()
  for at in 0..steps.size {
    invariant plant.is_left_by(steps[..at], map) and rows.size == max(0, at - from + 1)

    done = steps[..at + 1]
    if plant.do_last_step(map, done) is not none { panic("the review has passed this step") }
    if done.size >= from { rows.push(row_of(plant, map, done)) }
  }

  rows
}

fn row_of(plant: Plant, map: ValveMap, done: [Step]) -> Row {
  proved require not done.is_empty() and plant.is_left_by(done, map)
  proved require safety.names_known_valves(done, map) and safety.names_known_volumes(done, map)
  claim result.step == done.size and result.shows(done, map)

  step = done[done.size - 1]
  pulsed = valve_states.pulsed_valves(map, step).list().map(valve => map.valves[valve].name)
  Row {
    step: done.size,
    note: if step.note.is_empty() { none } else { step.note },
    recovered_volumes: if step.recovered.is_empty() { none } else { recovered_in(step, map) },
    condensation_complete: if step.condensation_complete { true } else { none },
    open_valves: plant.open.list().map(valve => map.valves[valve].name),
    pulsed_valves: if step.pulse.is_empty() { none } else { pulsed },
    holding_mixture: plant.holding.list().map(volume => map.volumes[volume]),
    still_heater: if plant.is_heater_on { :on } else { :off },
  }
}

// Returns each name once, in the map's order.
fn recovered_in(step: Step, map: ValveMap) -> List<Name> {
  proved require every name in step.recovered { map.volumes.has(name) }
  claim every name: Name { result.has(name) == step.recovered.has(name) }

  listed = Set.of(step.recovered)
  map.volumes.filter(name => listed.has(name))
}

// Whether the row has the last step's instructions, and just the state that these steps leave.
pub spec fn Row.shows(self, done: [Step], map: ValveMap) -> Bool {
  not done.is_empty()
    and @instructs(done[done.size - 1])
    and (@still_heater is :on) == safety.is_heater_on_after(done)
    and (every name in @open_valves { map.valves.any(valve => valve.name == name) })
    and (every valve in map.valves {
      @open_valves.has(valve.name) == safety.is_open_after(done, valve.name)
    })
    and (every name in @holding_mixture { map.volumes.has(name) })
    and every volume, name in map.volumes {
      @holding_mixture.has(name) == safety.holds_after(done, volume, map)
    }
}

// Whether the row has all that the step asks of operators and that its state doesn't show.
pub spec fn Row.instructs(self, step: Step) -> Bool {
  // A new field of a step won't compile until it's listed here. Those that are skipped are state.
  Step { open: _, close: _, still_heater: _, pulse, recovered, condensation_complete, note } = step

  (@note else "") == note
    and lists_just(@pulsed_valves, pulse)
    and lists_just(@recovered_volumes, recovered)
    and if condensation_complete {
      @condensation_complete == true
    } else {
      @condensation_complete is none
    }
}

// Only a step that has such names has the field, and it has just those.
pub spec fn lists_just(field: List<Name>?, names: [Name]) -> Bool {
  shown = field else return names.is_empty()
  not names.is_empty() and every name: Name { shown.has(name) == names.has(name) }
}

pub spec fn Row.has_pulses_closed(self) -> Bool {
  names = @pulsed_valves else return true
  every name in names { not @open_valves.has(name) }
}

proof fn pulses_are_shown_closed(row: Row, done: [Step], map: ValveMap) {
  require row.shows(done, map)
  require every name in done[done.size - 1].pulse { not done[done.size - 1].open.has(name) }
  claim row.has_pulses_closed()
}
