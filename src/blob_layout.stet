// All that this program knows of how `attachments` lays out a stored copy on the disk. The library
// doesn't promise any of it, so look here first if sheets get `file_lost` after an upgrade.
import ./state { database }

// A copy has the uploaded bytes, then a few more for each chunk of those, and then a trailer.
const chunk_size = 65_536
const bytes_per_chunk = 4
const trailer_size = 16

// Every copy is directly in this folder.
pub fn folder() -> Path { "{database.upload_folder().path}/blobs" }

pub fn stored_size(upload_size: Size) -> Int {
  upload_size + bytes_per_chunk * upload_size.ceil_div(chunk_size) + trailer_size
}

// Cuts a stored copy down to the bytes that were uploaded.
pub fn trim_to_upload(edit stored: List<u8>, upload_size: Size) { stored.truncate(upload_size) }
