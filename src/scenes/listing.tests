// Listing the stored reviews, and asking for one.
import tasks
import server/scenarios { anonymous, wait }
import ../main { with_server }
import ../samples { safe_recipe }
import ./helpers { stored_count, upload }

with scenarios

test "a new server has no reviews" {
  with_server(() => {
    expect anonymous().get("/reviews").body == `{"reviews":[],"next":null}`
  })
}

test "a safe recipe is accepted and listed" {
  with_server(() => {
    reply = upload(safe_recipe())
    expect reply.status() == 201
    expect reply.text_at("name") == "Cooldown 0" and reply.int_at("step_count") == 2
    expect anonymous().get("/reviews").json_at("reviews.0") == reply.body
  })
}

test "reviews are listed in pages, newest first" {
  with_server(() => {
    for number in 0..3 {
      expect upload(safe_recipe(number)).status() == 201
      wait(1s)
    }

    first = anonymous().get("/reviews?limit=2")
    expect first.text_at("reviews.0.name") == "Cooldown 2"
      and first.text_at("reviews.1.name") == "Cooldown 1"
    last = anonymous().get("/reviews?limit=2&from={first.text_at("next")}")
    expect last.text_at("reviews.0.name") == "Cooldown 0" and last.json_at("next") == "null"
    expect anonymous().get("/reviews?limit=2&from=x").body == first.body
  })
}

test "a page has 50 reviews or up to 200, and paging misses none that were accepted together" {
  with_server(() => {
    replies = tasks.map_index(51, number => upload(safe_recipe(number)))
    expect Set.of(replies.map(reply => reply.text_at("accepted_at"))).size < 51

    expect stored_count() == 50
    expect anonymous().get("/reviews?limit=200").int_at("reviews.size") == 51
    for limit in [0, 201] {
      expect anonymous().get("/reviews?limit={limit}").status() == 400
    }

    var listed = List<Text>(), from = ""
    loop {
      page = anonymous().get("/reviews?limit=2&from={from}")
      for at in 0..page.int_at("reviews.size") { listed.push(page.text_at("reviews.{at}.id")) }
      if page.json_at("next") == "null" { break }
      from = page.text_at("next")
    }

    expect listed.sorted() == replies.map(reply => reply.text_at("id")).sorted()
  })
}

test "an unknown review isn't found, and a known one can't be changed" {
  with_server(() => {
    for path in ["/reviews/x", "/reviews/x/steps", "/reviews/x/recipe", "/reviews/x/valve-map"] {
      expect anonymous().get(path).status() == 404
    }

    // An id that is too long to be a key never reaches the store.
    expect anonymous().get("/reviews/{"x".repeat(10_000)}").status() == 414

    id = upload(safe_recipe()).text_at("id")
    expect anonymous().delete("/reviews/{id}").status() == 405
    expect anonymous().put("/reviews/{id}/recipe", safe_recipe(1)).status() == 405
  })
}
