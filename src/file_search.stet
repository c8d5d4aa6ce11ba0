// Finds a review's two files, for its sheet. `attachments` can only send a file to a client, and
// keeps its name on the disk private. So this looks for each file by its size and hash.
import codec
import error
import io
import sha256
import server/attachments
import ./archive { find }
import ./blob_layout
import ./handover { Search }

// A review's two files, as they were uploaded.
pub data Files { recipe: List<u8>, valve_map: List<u8> }

// Fails with 503 `file_lost` if a file has no intact copy on the disk, and isn't being stored
// again. Fails with 503 `unavailable` if the disk can't be searched for now.
pub fn read_files(id: Str) -> Files {
  claim if succeeds {
    last find(id) returned some(review)
      and codec.hex(sha256.sha256(result.recipe)) == review.recipe.sha256
      and codec.hex(sha256.sha256(result.valve_map)) == review.valve_map.sha256
  }

  review = error.found(find(id))
  (recipe_search, map_search) = (Search(review.recipe.sha256), Search(review.valve_map.sha256))
  listing = list_copies()
  Files {
    recipe: find_file(review.recipe, listing, recipe_search),
    valve_map: find_file(review.valve_map, listing, map_search),
  }
}

// The stored copies of every review's files.
data Listing { folder: Path, entries: List<io.Entry> }

fn list_copies() -> Listing {
  folder = blob_layout.folder()
  entries = io.list(folder) catch e {
    if e.reason is not :missing { fail error.unavailable("the stored files can't be listed") }
    []
  }

  Listing { folder, entries }
}

fn find_file(file: attachments.File, listing: Listing, search: Search) -> List<u8> {
  claim if succeeds { codec.hex(sha256.sha256(result)) == file.sha256 }

  if find_on_disk(file, listing) is some(contents) { return contents }

  // A repeat may have replaced a copy since the folder was listed.
  if search.received() is some(contents) and is_intact(contents, file) { return contents }

  fail file_lost()
}

fn find_on_disk(file: attachments.File, listing: Listing) -> List<u8>? {
  stored_size = blob_layout.stored_size(file.blob.size)
  for entry in listing.entries {
    if entry.stat.size != stored_size { continue }

    var contents = read_copy("{listing.folder}/{entry.name}", stored_size) else continue
    blob_layout.trim_to_upload(edit contents, file.blob.size)
    if is_intact(contents, file) { return contents }
  }

  none
}

// Returns none if this copy is lost. A busy server hasn't shown that, so it fails instead.
fn read_copy(path: Path, size: Size) -> List<u8>? {
  io.read(path, size) catch e {
    if e.reason.is_transient() or e.reason is :canceled {
      fail error.unavailable("a stored file can't be read for now")
    }

    return none
  }
}

fn is_intact(contents: [u8], file: attachments.File) -> Bool {
  codec.hex(sha256.sha256(contents)) == file.sha256
}

fn file_lost() -> error.Error {
  error.with_client_message(
    error.new_with_cause(503, "a stored file is lost or damaged", :damaged, code: "file_lost"),
    "A file of this review is lost or damaged. Upload the same two files again to mend it.",
  )
}
