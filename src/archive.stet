// Keeps accepted reviews for the operators.
import codec
import error
import sha256
import server/attachments
import server/blobs
import server/rules
import ./review { Accepted }
import ./state { database, Review, State }

// There are no accounts, so every file counts against one quota.
const quota_owner = "plant"

const max_reviews = 50_000

pub const quota = attachments.Options {
  max_bytes_per_owner: 1 << 30,
  max_files_per_owner: 2 * max_reviews,
}

// `is_new` is false if the same two files had been accepted before.
pub data Saved { id: Text, review: Review, is_new: Bool }

pub fn save(accepted: Accepted) -> Saved {
  // The one row that it may add has the id of these files, and `State.rules` ties that id to the
  // files that the row holds.
  claim before add_once(_, id, row) {
    id == id_of(accepted) and row.name == accepted.name and row.step_count == accepted.step_count
  }

  // It succeeds only after saving a change, or finding a review under these files' id.
  claim if succeeds {
    attachments.create_many returned _ or find(id_of(accepted)) returned some(_)
  }

  id = id_of(accepted)

  // A repeat writes nothing, so it's answered even when the disk is full. Two first uploads can
  // both get past this, which `add_once` settles.
  if find(id) is some(earlier) {
    check_readable(id, earlier.recipe)
    check_readable(id, earlier.valve_map)
    return Saved { id, review: earlier, is_new: false }
  }

  contents: [[u8]; 2] = [accepted.recipe_file, accepted.map_file]
  attachments.create_many(
    rules.no_caller(),
    quota_owner,
    database.upload_folder(),
    contents,
    database,
    (state, tx, files) => {
      // The change leaves the review that it returns under that id, and touches no other row.
      claim if succeeds { result.id == id and state.reviews.row(id) == result.review }
      claim every other: Text {
        if other != id { state.reviews.row(other) == (old state).reviews.row(other) }
      }

      [recipe, valve_map] = files else panic("two files were given")
      row = Review {
        name: accepted.name,
        step_count: accepted.step_count,
        accepted_at: tx.now,
        recipe,
        valve_map,
      }

      add_once(edit state, id, row)
    },
  )
}

pub fn find(id: Str) -> Review? { database.state().reviews.get(id) }

// A row outlasts a file that the disk has lost or damaged. `blobs.read` checks a file as a download
// does, so this fails if operators can't get it.
fn check_readable(id: Str, file: attachments.File) {
  blobs.read(database.upload_folder(), file.blob, 0, file.blob.size, _ => {}) catch e {
    Log.line("a file of review {id} can't be read: {e}")
    fail error.with_client_message(
      error.unavailable(code: "unreadable_review"),
      "These files were accepted before, but the stored copy can't be read.",
    )
  }
}

fn add_once(edit state: State, id: Str, row: Review) -> Saved {
  claim result.id == id and state.reviews.row(id) == result.review
  claim result.is_new == ((old state).reviews.row(id) is none)
  claim if result.is_new {
    result.review == row and state.reviews.differs_only_at((old state).reviews, id)
  } else {
    identical(state, old state)
  }

  if state.reviews.get(id) is some(earlier) { return Saved { id, review: earlier, is_new: false } }

  state.reviews.insert(id, row)
  Saved { id, review: row, is_new: true }
}

// The id comes from the files, so that an upload that's sent again isn't stored twice. Each is
// hashed by itself, so that moving bytes from one file to the other gives another id.
fn id_of(accepted: Accepted) -> Text {
  hashes = concat([sha256.sha256(accepted.recipe_file), sha256.sha256(accepted.map_file)])
  codec.hex(sha256.sha256(hashes)[..16])
}
