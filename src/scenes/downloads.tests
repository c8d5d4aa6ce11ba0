// Downloading a review's two files.
import tasks
import server/scenarios { anonymous }
import ../main { with_server }
import ../samples { example_safe, safe_recipe }
import ./helpers { serves, upload }

with scenarios

test "a download is a JSON attachment that's named for its review" {
  with_server(() => {
    id = upload(example_safe).text_at("id")
    for file in ["recipe", "valve-map"] {
      (reply, name) = (anonymous().get("/reviews/{id}/{file}"), "{file}-{id}.json")
      expect reply.status() == 200 and reply.header("content-type") == "application/json"
      expect reply.header("content-disposition")
        == "attachment; filename=\"{name}\"; filename*=UTF-8''{name}"
    }
  })
}

test "a download can be resumed, but starts over after a repeat" {
  with_server(() => {
    path = "/reviews/{upload(example_safe).text_at("id")}/recipe"
    etag = anonymous().get(path).header("etag")
    resuming = anonymous().with_header("range", "bytes=10-").with_header("if-range", etag)
    rest = resuming.get(path)
    expect rest.status() == 206 and rest.body == example_safe[10..]

    expect upload(example_safe).status() == 200
    whole = resuming.get(path)
    expect whole.status() == 200 and whole.body == example_safe
  })
}

test "operators can download a review while engineers send its files again" {
  with_server(() => {
    id = upload(safe_recipe()).text_at("id")
    simulate(only: [], () => {
      _ = tasks.map_index(3, number => {
        for _ in 0..4 {
          if number == 0 {
            expect upload(safe_recipe()).status() == 200
          } else {
            expect serves(id, safe_recipe())
          }
        }
      })
    })
  })
}
