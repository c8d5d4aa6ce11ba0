// Finds a review's two files, for its sheet.
import codec
import error
import io
import sha256
import server/attachments
import ./archive { find }
import ./handover { Search }
import ./state { database }

// A review's two files, as they were uploaded.
pub data Files { recipe: List<u8>, valve_map: List<u8> }

// Fails with 503 unless each file has an intact copy on the disk, or is being stored again.
pub fn read_files(id: Str) -> Files {
  claim if succeeds {
    last find(id) returned some(review)
      and codec.hex(sha256.sha256(result.recipe)) == review.recipe.sha256
      and codec.hex(sha256.sha256(result.valve_map)) == review.valve_map.sha256
  }

  review = error.found(find(id))
  (recipe_search, map_search) = (Search(review.recipe.sha256), Search(review.valve_map.sha256))
  folder: Path = "{database.upload_folder().path}/blobs"
  entries = io.list(folder) catch e {
    if e.reason is not :missing { fail error.unavailable("the stored files can't be listed") }
    []
  }

  Files {
    recipe: read_copy(review.recipe, folder, entries, recipe_search),
    valve_map: read_copy(review.valve_map, folder, entries, map_search),
  }
}

// `attachments` can only send a file to a client, and keeps its name on the disk private. So this
// looks for it by its size and hash. A copy has the upload, then 4 bytes for each 64 KiB of that,
// and then 16 more.
fn read_copy(
  file: attachments.File,
  folder: Path,
  entries: [io.Entry],
  search: Search,
) -> List<u8> {
  claim if succeeds { codec.hex(sha256.sha256(result)) == file.sha256 }

  size = file.blob.size
  stored_size = size + 4 * size.ceil_div(65_536) + 16
  for entry in entries {
    if entry.stat.size != stored_size { continue }

    var contents = io.read("{folder}/{entry.name}", stored_size) catch e {
      // A busy server hasn't shown that anything is lost. Otherwise this copy is of no use.
      if e.reason.is_transient() or e.reason is :canceled {
        fail error.unavailable("a stored file can't be read for now")
      }

      continue
    }

    contents.truncate(size)
    if codec.hex(sha256.sha256(contents)) == file.sha256 { return contents }
  }

  // A repeat may have replaced a copy since the folder was listed.
  if search.received() is some(contents) and codec.hex(sha256.sha256(contents)) == file.sha256 {
    return contents
  }

  fail error.with_client_message(
    error.new_with_cause(503, "a stored file is lost or damaged", :damaged, code: "file_lost"),
    "A file of this review is lost or damaged. Upload the same two files again to mend it.",
  )
}
