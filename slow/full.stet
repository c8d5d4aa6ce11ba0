// Fills the built server's real quota, once with 50,000 reviews and once with 1 GiB of files, and
// checks what it answers then. README.md says how to run it.
import exec
import io
import tasks
import web
import ../test/built_server { check, plant, slow_data, start_behind_proxy, stop_cleanly }

// A safe recipe that, with the map, takes this many bytes. Each number gives a different one.
fn recipe_of(number: Int, pair_size: Size) -> Text {
  recipe = "\{\"name\": \"Cooldown {number}\", \"steps\": [\{}]}"
  recipe + " ".repeat(pair_size - plant.size - recipe.size)
}

fn upload(api: web.Client, number: Int, pair_size: Size) -> web.Response {
  built_server.upload(api, recipe_of(number, pair_size), sender: number)
}

// Expects room for exactly `count` reviews of this size, and then the status `refusal`.
fn fill(api: web.Client, count: Size, pair_size: Size, refusal: u16) {
  io.remove_tree("{slow_data}")  // in case an earlier run failed
  var server = start_behind_proxy()
  began = Clock.monotonic()
  statuses = tasks.map_index(count, max_tasks: 8, number => upload(api, number, pair_size).status)
  check(statuses.all(status => status == 201), "there's room for every review")
  Console.print("{count} reviews of {pair_size} bytes took {Clock.monotonic() - began}")

  _ = exec.stop(server, :kill, 0s)
  server = start_behind_proxy()
  check(upload(api, count, 512).status == refusal, "even a small review is refused")
  for number in [0, count - 1] {
    again = upload(api, number, pair_size)
    check(again.status == 200, "a stored review is still found")
    id = again.json().at("id").text()
    began_sheet = Clock.monotonic()
    check(api.get("/reviews/{id}/steps").json().at("steps").items().count() == 1, "it has a sheet")
    Console.print("its sheet took {Clock.monotonic() - began_sheet}")
    check(api.get("/reviews/{id}/recipe").text() == recipe_of(number, pair_size), "it's whole")
  }

  stop_cleanly(server)
  io.remove_tree("{slow_data}")
}

fn main() {
  api = built_server.client()
  fill(api, 1_024, 1 << 20, 403)
  fill(api, 50_000, 512, 507)
}
