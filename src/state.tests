// No route breaks the rule in `State.rules`, so these tests break it on purpose.
import server/attachments { fake_file }

fn review_of(recipe: Str) -> Review {
  Review {
    name: "Cooldown",
    step_count: 1,
    accepted_at: Moment.epoch(),
    recipe: fake_file(recipe),
    valve_map: fake_file("map"),
  }
}

// Returns whether the rules allow this edit to a State that has the review "a".
fn is_allowed(make_edit: fn(edit State)) -> Bool {
  var before = State {}
  before.reviews.insert("a", review_of("first"))
  var after = copy before, tx = saved_state.fake_tx("", Moment.epoch())
  make_edit(edit after)
  saved_state.run_rules(before, after, edit tx)
  tx.broken_rule is none
}

test "an accepted review is never changed or removed" {
  expect is_allowed(state => state.reviews.insert("b", review_of("second")))
  expect not is_allowed(state => state.reviews.put("a", review_of("second")))
  expect not is_allowed(state => state.reviews.remove("a"))
}
