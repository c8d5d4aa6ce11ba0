// No route breaks the rules in `State.rules`, so these tests break them on purpose.
import server/attachments { fake_file }

// These were worked out with another SHA-256, from "recipe 1" and "map 1", and so on.
const first_id = "03a7c0afeeaccff742d12146df226d1b"
const second_id = "61521731b1948a14a0def155984bce47"

fn review_of(recipe: Str, map: Str) -> Review {
  Review {
    name: "Cooldown",
    step_count: 1,
    accepted_at: Moment.epoch(),
    recipe: fake_file(recipe),
    valve_map: fake_file(map),
  }
}

// Returns whether the rules allow this edit to a State that has the first review.
fn is_allowed(make_edit: fn(edit State)) -> Bool {
  var before = State {}
  before.reviews.insert(first_id, review_of("recipe 1", "map 1"))
  var after = copy before, tx = saved_state.fake_tx("", Moment.epoch())
  make_edit(edit after)
  saved_state.run_rules(before, after, edit tx)
  tx.broken_rule is none
}

test "an accepted review is never changed or removed" {
  renamed = Review { ..review_of("recipe 1", "map 1"), name: "Another" }
  expect is_allowed(state => state.reviews.insert(second_id, review_of("recipe 2", "map 2")))
  expect not is_allowed(state => state.reviews.put(first_id, review_of("recipe 2", "map 1")))
  expect not is_allowed(state => state.reviews.put(first_id, renamed))
  expect not is_allowed(state => state.reviews.remove(first_id))

  longer = Review { ..review_of("recipe 1", "map 1"), step_count: 2 }
  later = Review { ..review_of("recipe 1", "map 1"), accepted_at: Moment.epoch() + 1s }
  expect not is_allowed(state => state.reviews.put(first_id, each(longer, later)))
}

test "a review can't hold another review's file, or its own in the wrong place" {
  (recipe, map) = each(
    ("recipe 2", "map 1"),
    ("recipe 1", "map 2"),
    ("recipe 1", "map 1"),
    ("map 2", "recipe 2"),
    ("recipe 2", "recipe 2"),
  )

  expect not is_allowed(state => state.reviews.insert(second_id, review_of(recipe, map)))
}
