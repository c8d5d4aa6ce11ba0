// The stored data, and the rules that it follows.
import server/attachments
import server/saved_state { Tx }
import server/store

// An accepted recipe. The files are the ones that were reviewed, byte for byte.
pub data Review {
  name: Text,
  step_count: Size,
  accepted_at: Moment,
  recipe: attachments.File,
  valve_map: attachments.File,
}

pub data ReviewIndexes { pub accepted_at: store.Index<Moment> }

ReviewIndexes is store.Indexes<Text, Review> {
  fn add_keys(edit self, _id: Text, review: Review) { @accepted_at.add(review.accepted_at) }
}

pub type State {
  pub reviews: store.Table<Text, Review, store.InMemory, ReviewIndexes> = store.Table(),  // by id
}

pub State is store.Tables

pub const database = saved_state.Database<State>.new()

pub State is saved_state.Stored {
  keeps_files = true

  fn rules(before: State, after: State, edit tx: Tx) {
    // A new table won't compile until it's listed here.
    State { reviews } = after

    only_added = reviews.all_old_rows(before.reviews, _ => false)
    kept_reviews = tx.keeps_rule("an accepted review is never changed or removed", only_added)
    proved require kept_reviews
  }
}
