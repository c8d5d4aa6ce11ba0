// Reviews an upload, from its two files to a verdict.
import ./documents { Name }
import ./recipe
import ./safety
import ./valve_map { ValveMap }
import ./walk { Hazard }

pub type Verdict =
  | accepted(Accepted)
  | rejected(Rejection)
  | unknown_valves(List<Name>)
  | unknown_volumes(List<Name>)
  | bad_recipe(Text)
  | bad_valve_map(Text)

// Whoever holds one has two files that pass together, whichever function made it.
pub type Accepted {
  pub readonly name: Name,
  pub readonly step_count: Size,
  pub readonly recipe_file: List<u8>,
  pub readonly map_file: List<u8>,
}
  claim recipe.parse(@recipe_file) returns written
    and valve_map.parse(@map_file) returns plant
    and is_acceptable(written.steps, plant)
    and @name == written.name
    and @step_count == written.steps.size

// The map gives the names of the valves and volumes in the hazard.
pub type Rejection { pub readonly hazard: Hazard, pub readonly map: ValveMap }
  claim if @hazard.danger is :leak(chain) | :changeover(chain) { safety.vents_mixture(chain, @map) }
  claim if @hazard.danger is :trapped(chain, _) {
    chain.is_path(@map) and chain.volumes[0] < @map.volumes.size
  }
  claim if @hazard.danger is :bad_recovery(bad) { bad.fits(@map) }

pub fn judge(recipe_file: [u8], map_file: [u8]) -> Verdict {
  // Every upload gets a verdict.
  claim terminates
  claim never panics

  // A file is blamed just when it can't be read, and the recipe is read first.
  claim (result is :bad_recipe(_)) == (recipe.parse(recipe_file) fails)
  claim (result is :bad_valve_map(_))
    == ((recipe.parse(recipe_file) succeeds) and (valve_map.parse(map_file) fails))

  // If both can be read, every safe recipe is accepted, and no unknown name is passed over.
  claim if recipe.parse(recipe_file) returns written and valve_map.parse(map_file) returns plant {
    (result is :accepted(_)) == is_acceptable(written.steps, plant)
      and (result is :unknown_valves(_)) == not safety.names_known_valves(written.steps, plant)
      and (result is :unknown_volumes(_))
        == (safety.names_known_valves(written.steps, plant)
          and not safety.names_known_volumes(written.steps, plant))
  }

  claim if result is :accepted(accepted) {
    accepted.recipe_file == recipe_file
      and accepted.map_file == map_file
      and is_acceptable(recipe.parse(recipe_file).steps, valve_map.parse(map_file))
  }

  claim if result is :rejected(rejection) {
    identical(rejection.map, valve_map.parse(map_file))
      and walk.first_hazard(rejection.map, recipe.parse(recipe_file).steps) == rejection.hazard
  }

  claim if result is :unknown_valves(names) {
    not names.is_empty()
      and names == recipe.parse(recipe_file).unknown_valves(valve_map.parse(map_file))
  }

  claim if result is :unknown_volumes(names) {
    not names.is_empty()
      and names == recipe.parse(recipe_file).unknown_volumes(valve_map.parse(map_file))
  }

  cooldown = recipe.parse(recipe_file) catch e { return :bad_recipe(e.message) }
  map = valve_map.parse(map_file) catch e { return :bad_valve_map(e.message) }

  valves = cooldown.unknown_valves(map)
  if not valves.is_empty() { return :unknown_valves(valves) }

  volumes = cooldown.unknown_volumes(map)
  if not volumes.is_empty() { return :unknown_volumes(volumes) }

  if walk.first_hazard(map, cooldown.steps) is some(hazard) {
    return :rejected(Rejection { hazard, map })
  }

  :accepted(Accepted {
    name: cooldown.name,
    step_count: cooldown.steps.size,
    recipe_file,
    map_file,
  })
}

spec fn is_acceptable(steps: [recipe.Step], map: ValveMap) -> Bool {
  safety.names_known_valves(steps, map)
    and safety.names_known_volumes(steps, map)
    and safety.is_safe_through(steps.size, steps, map)
}
