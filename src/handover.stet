// Hands the files that are being stored to whoever is searching the disk for them.
//
// A repeat replaces a review's copies, so a search that overlaps it can miss both the old and the
// new, however often it tries. But any upload that overlaps a search has those bytes in memory, and
// no other upload can disturb it.
must only panic explicitly

import codec
import sha256
import tasks

pub locked port Handover = Desk

// Nothing waits on a key or wakes it. `Notify.new` is just a way to get a value that no other task
// has, without asking the desk. So an Offer or a Search exists before its entry does, and its
// cleanup removes that entry wherever its task is stopped.
type EntryKey = tasks.Notify

pub port type Desk {
  offers: Map<EntryKey, Offered> = Map(),
  searches: Map<EntryKey, Wanted> = Map(),
}

data Offered { hash: Text, contents: Frozen<List<u8>> }
data Wanted { hash: Text, received: Frozen<List<u8>>? }

pub fn Desk.new() -> Desk { Desk {} }

// Hold one from before a file is written until its change has ended.
pub unique type Offer { key: EntryKey } cleanup Handover.end_offer(key)

pub fn Offer.new(contents: [u8]) -> Offer {
  offer = Offer { key: EntryKey.new() }
  Handover.begin_offer(offer.key, codec.hex(sha256.sha256(contents)), Frozen.of(copy contents))
  offer
}

// Hold one from before the disk is listed.
pub unique type Search { key: EntryKey } cleanup Handover.end_search(key)

pub fn Search.new(hash: Str) -> Search {
  search = Search { key: EntryKey.new() }
  Handover.begin_search(search.key, hash)
  search
}

// Returns the file, if it's been on offer at any time since the search began.
pub fn Search.received(self) -> List<u8>? { copy (try Handover.received(@key))[..] }

internal fn Desk.begin_offer(edit self, key: EntryKey, hash: Str, take contents: Frozen<List<u8>>) {
  for _, edit wanted in @searches {
    if wanted.hash == hash { wanted.received = contents }
  }

  @offers[key] = Offered { hash, contents }
}

internal fn Desk.end_offer(edit self, key: EntryKey) { _ = @offers.swap_remove(key) }

internal fn Desk.begin_search(edit self, key: EntryKey, hash: Str) {
  var wanted = Wanted { hash, received: none }
  for _, offered in @offers {
    if offered.hash == hash { wanted.received = offered.contents }
  }

  @searches[key] = wanted
}

internal fn Desk.received(self, key: EntryKey) -> Frozen<List<u8>>? {
  (try @searches.get(key)).received
}

internal fn Desk.end_search(edit self, key: EntryKey) { _ = @searches.swap_remove(key) }
