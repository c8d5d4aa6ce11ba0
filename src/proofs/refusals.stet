// Checks a refusal against the recipe that was sent.
part of refusals

// Nobody is sent to look at a step that doesn't exist, or to close a valve that no step up to that
// one opened or pulsed. This is worded in the recipe's own names, to check the numbers in between.
pub proof fn blames_only_opened_valves(recipe_file: [u8], map_file: [u8], name: Name) {
  claim if review.judge(recipe_file, map_file) is :rejected(rejection) {
    steps = recipe.parse(recipe_file).steps
    reply = unsafe_reply(rejection)
    1 <= reply.step <= steps.size
      and if reply.valves.has(name) {
        steps[..reply.step].any(step => step.open.has(name) or step.pulse.has(name))
      }
  }
}
