// The stored data, and the rules that it follows.
import codec
import sha256
import server/attachments
import server/saved_state { Tx }
import server/store

// An accepted recipe. The files are the ones that were reviewed, byte for byte.
pub data Review {
  name: Text,
  step_count: Size,
  accepted_at: Moment,
  recipe: attachments.File,
  valve_map: attachments.File,
}

// Whether operators get the same from both reviews, though each may have its own copies of the
// files.
pub fn Review.reads_as(self, other: Review) -> Bool {
  @name == other.name
    and @step_count == other.step_count
    and @accepted_at == other.accepted_at
    and @recipe.sha256 == other.recipe.sha256
    and @valve_map.sha256 == other.valve_map.sha256
}

// Whether this id was made from the two files, in this order. `archive` makes an id from the bytes
// that were reviewed, and this starts from the hashes of what was written to disk, so keep the two
// apart.
fn Review.has_files_of(self, id: Str) -> Bool {
  hashes = codec.from_hex(@recipe.sha256 + @valve_map.sha256) else return false
  codec.hex(sha256.sha256(hashes)[..16]) == id
}

pub data ReviewIndexes { pub accepted_at: store.Index<Moment> }

ReviewIndexes is store.Indexes<Text, Review> {
  fn add_keys(edit self, _id: Text, review: Review) { @accepted_at.add(review.accepted_at) }
}

pub type State {
  pub reviews: store.Table<Text, Review, store.InMemory, ReviewIndexes> = store.Table(),  // by id
}

pub State is store.Tables

pub const database = saved_state.Database<State>.new()

pub State is saved_state.Stored {
  keeps_files = true

  fn rules(before: State, after: State, edit tx: Tx) {
    // A new table won't compile until it's listed here.
    State { reviews } = after

    are_unchanged = reviews.all_changes(before.reviews, (_, was, now) => {
      if was is some(earlier) { now is some(review) and review.reads_as(earlier) } else { true }
    })

    kept_reviews = tx.keeps_rule("an accepted review is never changed or removed", are_unchanged)
    proved require kept_reviews

    // This can't be proved, since `attachments` claims nothing about a file's hash.
    has_own_files = reviews.all_changes(before.reviews, (id, _, row) => {
      if row is some(review) { review.has_files_of(id) } else { true }
    })

    tx.guard_rule("a review holds the two files that its id was made from", has_own_files)
  }
}
