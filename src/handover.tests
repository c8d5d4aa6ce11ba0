with Handover = Desk.new()

fn search_for(file: Str) -> Search { Search(codec.hex(sha256.sha256(file))) }

fn store_briefly(file: Str) { _ = Offer(file) }

test "a search gets a file that's stored while it goes on" {
  search = search_for("map")
  store_briefly("recipe")
  expect search.received() is none

  store_briefly("map")
  expect search.received() == "map".bytes
}

test "a search gets a file that was already being stored when it began" {
  var offer: Offer? = Offer("map")
  (search, other) = (search_for("map"), search_for("recipe"))
  offer = none
  expect search.received() == "map".bytes and other.received() is none
}

test "a file isn't kept for a search that begins later" {
  earlier = search_for("map")
  store_briefly("map")
  expect search_for("map").received() is none and earlier.received() is not none
}
