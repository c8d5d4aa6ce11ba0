// Asks the built server for sheets in large stores, while files are sent again. README.md says how
// to run it.
import io
import tasks
import web
import ../test/built_server { check, plant, slow_data, start_behind_proxy, stop_cleanly, upload }

const example_safe: Str = embed "../example/safe.json"
const example_recovering: Str = embed "../example/recovering.json"

fn with_new_store<E>(scene: fn() fails E) {
  io.remove_tree("{slow_data}")  // in case an earlier run failed
  server = start_behind_proxy()
  scene()
  stop_cleanly(server)
  io.remove_tree("{slow_data}")
}

// Returns the new review's id.
fn store(api: web.Client, recipe: Str, map: Str = plant, number: Int = 0) -> Text {
  reply = upload(api, recipe, map, sender: number)
  check(reply.status == 201, "the review is stored")
  reply.json().at("id").text()
}

fn store_many(
  api: web.Client,
  count: Size,
  recipe_of: concurrent fn(Int) -> Text,
  map: Str = plant,
) {
  _ = tasks.map_index(count, max_tasks: 16, number => store(api, recipe_of(number), map, number))
}

fn one_step(number: Int, note_size: Size) -> Text {
  "\{\"name\": \"r{number.zero_pad(5)}\", \"steps\": [\{\"note\": \"{"x".repeat(note_size)}\"}]}"
}

// Sends this recipe and the example map again and again, for as long as `scene` takes.
fn during_repeats<E>(api: web.Client, recipe: Str, pause: Duration, scene: fn() fails E) {
  tasks.cancel_when(scene, () => {
    var number = 0
    while not tasks.is_canceled() {
      number += 1
      reply = tasks.uncanceled(60s, () => upload(api, recipe, sender: number)) catch _ {
        panic("it's sent")
      }

      check(reply.status == 200, "a repeat gets 200")
      _ = tasks.sleep(pause)
    }
  })
}

// Returns the reply's status, and its `error` if it has one.
fn ask_for_sheet(api: web.Client, id: Str) -> Text {
  :response(reply) =
    api.send("/reviews/{id}/steps", web.Request { timeout: 2m }) else panic("there was no response")
  if reply.status == 200 { "200" } else { "{reply.status} {reply.json().at("error").text()}" }
}

fn expect_sheets_in_a_row(api: web.Client, id: Str, count: Size) {
  began = Clock.monotonic()
  for _ in 0..count {
    reply = ask_for_sheet(api, id)
    check(reply == "200", "the sheet is served, but it got {reply}")
  }

  Console.print("{count} sheets took {Clock.monotonic() - began}")
}

fn in_large_store(api: web.Client) {
  id = store(api, example_safe)
  store_many(api, 49_000, number => one_step(number, number % 400))
  during_repeats(api, example_safe, 100ms, () => expect_sheets_in_a_row(api, id, 100))

  store_many(api, 999, number => one_step(49_000 + number, number % 400))
  expect_sheets_in_a_row(api, id, 100)
}

fn with_only_anothers_copy(api: web.Client) {
  id = store(api, example_safe)
  for entry in io.list("{slow_data}/blobs") {
    path: Path = "{slow_data}/blobs/{entry.name}"
    if entry.stat.kind is :file and io.read(path).starts_with(plant) { io.remove(path) }
  }

  _ = store(api, example_recovering)
  store_many(api, 5_000, number => one_step(number, 0), plant + " ")
  during_repeats(api, example_recovering, 100ms, () => expect_sheets_in_a_row(api, id, 300))
  during_repeats(api, example_recovering, 0s, () => expect_sheets_in_a_row(api, id, 100))
}

// No store takes longer to search. It has the most reviews and the most bytes, and its recipes are
// all of one size, so any of them may have to be read.
fn in_slowest_store(api: web.Client) {
  recipe = one_step(49_999, 21_000)
  id = store(api, recipe)
  store_many(api, 49_999, number => one_step(number, 21_000))
  expect_sheets_in_a_row(api, id, 10)

  // Each copy is replaced in far less time than it takes to find one.
  during_repeats(api, recipe, 0s, () => expect_sheets_in_a_row(api, id, 10))

  // However many operators ask at once, each gets the sheet or is told to try again.
  for callers in [4, 32, 400] {
    during_repeats(api, recipe, 100ms, () => {
      replies = tasks.map_index(callers, _ => ask_for_sheet(api, id))
      others = Set.of(replies.filter(reply => reply != "200" and reply != "503 unavailable"))
      check(others.is_empty(), "a sheet is served or put off, but some got {others.keys()}")
      Console.print("{replies.count(reply => reply == "200")} of {callers} callers got the sheet")
    })
  }
}

fn main() {
  api = built_server.client()
  with_new_store(() => with_only_anothers_copy(api))
  with_new_store(() => in_large_store(api))
  with_new_store(() => in_slowest_store(api))
}
