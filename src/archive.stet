// Keeps accepted reviews for the operators.
import codec
import sha256
import server/attachments
import server/rules
import ./review { Accepted }
import ./state { database, Review }

// There are no accounts, so every file counts against one quota.
const quota_owner = "plant"

// `is_new` is false if the same two files had been accepted before.
pub data Saved { id: Text, review: Review, is_new: Bool }

pub fn save(accepted: Accepted) -> Saved {
  id = id_of(accepted)
  contents: [[u8]; 2] = [accepted.recipe_file, accepted.map_file]
  attachments.create_many(
    rules.no_caller(),
    quota_owner,
    database.upload_folder(),
    contents,
    database,
    (state, tx, files) => {
      if state.reviews.get(id) is some(earlier) {
        return Saved { id, review: earlier, is_new: false }
      }

      [recipe, valve_map] = files else panic("two files were given")
      row = Review {
        name: accepted.name,
        step_count: accepted.step_count,
        accepted_at: tx.now,
        recipe,
        valve_map,
      }

      state.reviews.insert(id, row)
      Saved { id, review: row, is_new: true }
    },
  )
}

// The id comes from the files, so that an upload that's sent again isn't stored twice. Each is
// hashed by itself, so that moving bytes from one file to the other gives another id.
fn id_of(accepted: Accepted) -> Text {
  hashes = concat([sha256.sha256(accepted.recipe_file), sha256.sha256(accepted.map_file)])
  codec.hex(sha256.sha256(hashes)[..16])
}
