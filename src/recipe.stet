// A cooldown recipe, as an engineer writes it.
import json { Json }
import ./documents { Malformed, Name }
import ./valve_map { ValveMap }

// This is far beyond any real cooldown, and bounds the work of a review.
pub const max_steps = 10_000

pub data Recipe is Json { name: Name, steps: List<Step> }

pub type Switch = on | off

// Whatever a step doesn't mention stays as it was.
pub data Step {
  open: List<Name> = [],
  close: List<Name> = [],
  pulse: List<Name> = [],      // Valves that are opened for a moment, and end the step closed.
  recovered: List<Name> = [],  // Volumes that have been pumped back into the tank.
  still_heater: Switch? = none,
  condensation_complete: Bool = false,
  note: Text = "",  // For the operators. The review doesn't read it.
}

pub fn parse(file: [u8]) -> Recipe {
  claim terminates
  claim never panics

  // A recipe is read as it was written, and is refused just when it is malformed.
  claim if json.decode_strict<Recipe>(file) returns written {
    if is_well_formed(written.steps) { succeeds and result == written } else { fails }
  }

  claim if json.decode_strict<Recipe>(file) fails { fails }

  recipe = documents.decode<Recipe>(file)
  if not (1 <= recipe.steps.size <= max_steps) {
    fail Malformed { message: "it must have 1 to {max_steps} steps" }
  }

  for at, step in recipe.steps {
    closed = Set.of(step.close)
    if step.open.first_where(name => closed.has(name)) is some(name) {
      fail Malformed { message: "step {at + 1} both opens and closes {name}" }
    }

    pulsed = Set.of(step.pulse)
    if step.open.first_where(name => pulsed.has(name)) is some(name) {
      fail Malformed { message: "step {at + 1} both opens and pulses {name}" }
    }

    if step.close.first_where(name => pulsed.has(name)) is some(name) {
      fail Malformed { message: "step {at + 1} both closes and pulses {name}" }
    }
  }

  // With two records, a heater that's switched on between them may or may not be early.
  if recipe.steps.count(step => step.condensation_complete) > 1 {
    fail Malformed { message: "more than one step records condensation as complete" }
  }

  recipe
}

// The limit is spelled out, so that a slip in `max_steps` doesn't change this too.
pub spec fn is_well_formed(steps: [Step]) -> Bool {
  1 <= steps.size <= 10_000
    and steps.count(step => step.condensation_complete) <= 1
    and every step in steps {
      (every name in step.open { not step.close.has(name) })
        and every name in step.pulse { not step.open.has(name) and not step.close.has(name) }
    }
}

pub spec fn Step.mentions(self, name: Name) -> Bool {
  @open.has(name) or @close.has(name) or @pulse.has(name)
}

// Returns each valve name that isn't in the map, once, in the order of the steps.
pub fn Recipe.unknown_valves(self, map: ValveMap) -> List<Name> {
  claim every name: Name {
    result.has(name) == (@steps.any(step => step.mentions(name)) and not map.has_valve(name))
  }

  var unknown = Set<Name>()
  for at, step in @steps {
    invariant every name: Name {
      unknown.has(name)
        == (@steps[..at].any(done => done.mentions(name)) and not map.has_valve(name))
    }

    unknown.extend((step.open + step.close + step.pulse).filter(name => not map.has_valve(name)))
  }

  unknown.keys()
}

// Returns each recovered volume's name that isn't in the map, once, in the order of the steps.
pub fn Recipe.unknown_volumes(self, map: ValveMap) -> List<Name> {
  claim every name: Name {
    result.has(name) == (@steps.any(step => step.recovered.has(name)) and not map.has_volume(name))
  }

  var unknown = Set<Name>()
  for at, step in @steps {
    invariant every name: Name {
      unknown.has(name)
        == (@steps[..at].any(done => done.recovered.has(name)) and not map.has_volume(name))
    }

    unknown.extend(step.recovered.filter(name => not map.has_volume(name)))
  }

  unknown.keys()
}
