// Words the refusal for each verdict but "accepted".
part proofs/refusals

import json { Json }
import ./documents { Name }
import ./paths { Chain }
import ./recipe
import ./recovery { StepFault, VolumeFault }
import ./review { Rejection, Verdict }
import ./valve_map { ValveMap }

// An upload is answered with this, and the sheet quotes its body.
pub data Refusal { status: u16, body: json.RawJson }

pub fn refusal_for(verdict: Verdict) -> Refusal? {
  claim (result is none) == (verdict is :accepted(_))

  match verdict {
    :accepted(_) => none
    :rejected(rejection) => refuse(422, unsafe_reply(rejection))
    :unknown_valves(valves) => {
      message = "The recipe names valves that aren't in the valve map."
      refuse(422, UnknownValvesReply { error: "unknown_valves", message, valves })
    }
    :unknown_volumes(volumes) => {
      message = "The recipe recovers volumes that aren't in the valve map."
      refuse(422, UnknownVolumesReply { error: "unknown_volumes", message, volumes })
    }
    :bad_recipe(message) => refuse(400, MalformedReply { error: "bad_recipe", message })
    :bad_valve_map(message) => refuse(400, MalformedReply { error: "bad_valve_map", message })
  }
}

// A refusal's body begins with the same two fields as the server's other errors.
fn refuse<T: Json>(status: u16, body: T) -> Refusal {
  claim result.status == status and result.body.text() == json.encode(body)

  Refusal { status, body: json.encode_raw(body) }
}

data MalformedReply is Json { error: Text, message: Text }
pub data UnknownValvesReply is Json { error: Text, message: Text, valves: List<Name> }
pub data UnknownVolumesReply is Json { error: Text, message: Text, volumes: List<Name> }

pub data UnsafeReply is Json {
  error: Text,
  message: Text,
  step: Int,
  valves: List<Name> = [],
  volumes: List<Name> = [],
  filled_at: Int? = none,
}

fn unsafe_reply(rejection: Rejection) -> UnsafeReply {
  claim never panics
  claim result.reports(rejection)

  (map, step) = (rejection.map, rejection.hazard.step)
  match rejection.hazard.danger {
    :leak(chain) => {
      (valves, volumes) = names_along(chain, map)
      message = "Step {step} opens {volumes[0]} to the pump exhaust through {valves.join(", ")}."
      UnsafeReply { error: "mixture_to_exhaust", message, step, valves, volumes }
    }
    :changeover(chain) => {
      (valves, volumes) = names_along(chain, map)
      message = "Step {step} can open {volumes[0]} to the pump exhaust through {valves.join(", ")} "
        + "while its valves move. Close first, in a step of its own."
      UnsafeReply { error: "unsafe_changeover", message, step, valves, volumes }
    }
    :trapped(chain, filled_at) => {
      (valves, volumes) = names_along(chain, map)
      message = "Step {step} can open {volumes[0]} to the pump exhaust through {valves.join(", ")}"
        + ", and {volumes[0]} has held mixture since step {filled_at}. Recover it first."
      UnsafeReply { error: "trapped_mixture", message, step, valves, volumes, filled_at }
    }
    :bad_recovery(bad) => {
      volumes = bad.volumes.map(volume => map.volumes[volume])
      message = match bad.fault {
        :whole_step(fault) => step_fault_message(fault, step, map)
        :first_volume(fault) => volume_fault_message(fault, volumes[0], step, map)
      }

      UnsafeReply { error: "bad_recovery", message, step, volumes }
    }
    :early_heater => {
      message = "Step {step} heats the still before condensation is recorded as complete."
      UnsafeReply { error: "early_heater", message, step }
    }
  }
}

// Returns the names of the chain's valves, and those of its volumes.
fn names_along(chain: Chain, map: ValveMap) -> (List<Name>, List<Name>) {
  valves = chain.valves.map(valve => map.valves[valve].name)
  (valves, chain.volumes.map(volume => map.volumes[volume]))
}

fn step_fault_message(fault: StepFault, step: Size, map: ValveMap) -> Text {
  match fault {
    :pumps_still => "Step {step} can't recover anything, since {map.volumes[map.still]} has an "
      + "open path to the tank when the step begins."
    :opens_valve(valve) => "Step {step} can't recover anything, since it opens or pulses "
      + "{map.valves[valve].name}, which has an end on the tank's side."
    :strands_volume(other) => "Step {step} can't recover anything, since it shuts "
      + "{map.volumes[other]} off from the tank without recovering it."
  }
}

fn volume_fault_message(fault: VolumeFault, volume: Name, step: Size, map: ValveMap) -> Text {
  match fault {
    :tank_or_still => "Step {step} can't recover {volume}, which always holds mixture."
    :no_path_to_tank =>
      "Step {step} can't recover {volume}, which has no open path to the tank when the step begins."
    :left_open(other) => "Step {step} can't recover {volume}, which has an open path to "
      + "{map.volumes[other]} once the step is done."
  }
}

// Whether the reply has the hazard's step, and the map's names for its valves and volumes, in
// order.
pub spec fn UnsafeReply.reports(self, rejection: Rejection) -> Bool {
  map = rejection.map
  @step == rejection.hazard.step and match rejection.hazard.danger {
    :leak(chain) => @error == "mixture_to_exhaust" and @names_chain(chain, map)
    :changeover(chain) => @error == "unsafe_changeover" and @names_chain(chain, map)
    :trapped(chain, filled_at) =>
      @error == "trapped_mixture" and @names_chain(chain, map) and @filled_at == filled_at
    :bad_recovery(bad) =>
      @error == "bad_recovery" and @valves.is_empty() and @names_volumes(bad.volumes, map)
    :early_heater => @error == "early_heater" and @valves.is_empty() and @volumes.is_empty()
  }
}

spec fn UnsafeReply.names_chain(self, chain: Chain, map: ValveMap) -> Bool {
  @names_volumes(chain.volumes, map)
    and @valves.size == chain.valves.size
    and every at, valve in chain.valves { @valves[at] == map.valves[valve].name }
}

spec fn UnsafeReply.names_volumes(self, volumes: [Size], map: ValveMap) -> Bool {
  @volumes.size == volumes.size
    and every at, volume in volumes { @volumes[at] == map.volumes[volume] }
}
