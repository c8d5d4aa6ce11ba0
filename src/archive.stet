// Keeps accepted reviews for the operators.
import codec
import sha256
import server/attachments
import server/rules
import ./handover { Offer }
import ./review { Accepted }
import ./state { database, Review, State }

// There are no accounts, so every file counts against one quota.
const quota_owner = "plant"

const max_reviews = 50_000

pub const quota = attachments.Options {
  max_bytes_per_owner: 1 << 30,
  max_files_per_owner: 2 * max_reviews,
}

// `is_new` is false if the same two files had been accepted before.
pub data Saved { id: Text, review: Review, is_new: Bool }

pub fn save(accepted: Accepted) -> Saved {
  // The one row that it may add has the id of these files, and `State.rules` ties that id to the
  // files that the row holds.
  claim before add_or_renew(_, id, row) {
    id == id_of(accepted) and row.name == accepted.name and row.step_count == accepted.step_count
  }

  // It succeeds only after saving a change, or finding a review under these files' id.
  claim if succeeds {
    attachments.create_many returned _ or find(id_of(accepted)) returned some(_)
  }

  id = id_of(accepted)

  // Until this returns, sheets can get the files from here, since their copies may be replaced.
  _offers = (Offer(accepted.recipe_file), Offer(accepted.map_file))

  contents: [[u8]; 2] = [accepted.recipe_file, accepted.map_file]
  attachments.create_many(
    rules.no_caller(),
    quota_owner,
    database.upload_folder(),
    contents,
    database,
    (state, tx, files) => {
      // The change leaves the review that it returns under that id, and touches no other row.
      claim if succeeds { result.id == id and state.reviews.row(id) == result.review }
      claim every other: Text {
        if other != id { state.reviews.row(other) == (old state).reviews.row(other) }
      }

      [recipe, valve_map] = files else panic("two files were given")
      row = Review {
        name: accepted.name,
        step_count: accepted.step_count,
        accepted_at: tx.now,
        recipe,
        valve_map,
      }

      add_or_renew(edit state, id, row)
    },
  ) catch e {
    // With no room for new copies, a repeat is answered from its row.
    if e.status == 507 and find(id) is some(earlier) {
      return Saved { id, review: earlier, is_new: false }
    }

    fail e
  }
}

// A repeat's files take the place of the stored copies, which the disk may have lost or damaged.
fn add_or_renew(edit state: State, id: Str, row: Review) -> Saved {
  claim result.id == id and state.reviews.row(id) == result.review
  claim state.reviews.differs_only_at((old state).reviews, id)
  claim result.review.recipe == row.recipe and result.review.valve_map == row.valve_map
  claim result.is_new == ((old state).reviews.row(id) is none)
  claim if (old state).reviews.row(id) is some(earlier) {
    result.review.reads_as(earlier)
  } else {
    result.review == row
  }

  earlier = state.reviews.get(id) else {
    state.reviews.insert(id, row)
    return Saved { id, review: row, is_new: true }
  }

  if row.recipe.sha256 != earlier.recipe.sha256
      or row.valve_map.sha256 != earlier.valve_map.sha256 {
    panic("files with the same id have the same hashes")
  }

  renewed = Review { ..earlier, recipe: row.recipe, valve_map: row.valve_map }
  state.reviews.put(id, renewed)
  Saved { id, review: renewed, is_new: false }
}

// The id comes from the files, so that an upload that's sent again isn't stored twice. Each is
// hashed by itself, so that moving bytes from one file to the other gives another id.
fn id_of(accepted: Accepted) -> Text {
  hashes = concat([sha256.sha256(accepted.recipe_file), sha256.sha256(accepted.map_file)])
  codec.hex(sha256.sha256(hashes)[..16])
}

pub fn find(id: Str) -> Review? { database.state().reviews.get(id) }
