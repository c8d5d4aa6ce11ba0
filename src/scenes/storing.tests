// What's stored, and that it lasts through repeats, races and faults.
import tasks
import server/scenarios { anonymous, count_writes_containing, power_loss, start, wait }
import ../main { with_server }
import ../samples { example_safe, hasty_recipe, plant, recipe_file, safe_recipe }
import ./helpers { serves, sheet_of, stored_count, upload }

with scenarios

test "nothing of a refused upload reaches the disk" {
  (step, status) = each(
    (`{"open": ["V3", "V4"]}`, 422),
    (`{"still_heater": "on"}`, 422),
    (`{"open": ["V9"]}`, 422),
    (`{"opne": []}`, 400),
  )

  with_server(() => {
    expect upload(recipe_file([step]).replace("Cooldown", "Refused")).status() == status
    expect upload(safe_recipe()).status() == 201
    expect count_writes_containing("Refused") == 0 and count_writes_containing("Cooldown") > 0
  })
}

test "a recipe with an older one's name doesn't replace it" {
  with_server(() => {
    revised = safe_recipe().replace("V2", "V5")
    (older, newer) = (upload(safe_recipe()), upload(revised))
    expect newer.status() == 201 and newer.text_at("name") == older.text_at("name")
    expect stored_count() == 2
    expect serves(older.text_at("id"), safe_recipe()) and serves(newer.text_at("id"), revised)
  })
}

test "the same files are one review, and another map makes another" {
  with_server(() => {
    first = upload(safe_recipe())
    wait(1h)
    again = upload(safe_recipe())
    expect again.status() == 200 and again.body == first.body
    expect upload(safe_recipe(), plant.replace("V5", "V6")).status() == 201
    expect stored_count() == 2
  })
}

test "a byte order mark makes another review with the same sheet, and stays in its file" {
  marked = "\u{feff}{example_safe}"
  with_server(() => {
    plain_id = upload(example_safe).text_at("id")
    reply = upload(marked)
    id = reply.text_at("id")
    expect reply.status() == 201 and id != plain_id
    expect sheet_of(id).status() == 200 and sheet_of(id).body == sheet_of(plain_id).body
    expect serves(id, marked)
  })
}

test "repeats and refused uploads change nothing that operators read, not even the list's order" {
  with_server(() => {
    replies = tasks.map_index(4, number => upload(safe_recipe(number)))
    expect Set.of(replies.map(reply => reply.text_at("accepted_at"))).size < 4
    listing = anonymous().get("/reviews").body

    wait(1h)
    for number in [2, 0, 3, 1] {
      expect upload(safe_recipe(number)).status() == 200 and upload(hasty_recipe()).status() == 422
      expect anonymous().get("/reviews").body == listing
    }

    for number, reply in replies { expect serves(reply.text_at("id"), safe_recipe(number)) }
  })
}

test "when engineers send the same files at once, one review is stored" {
  with_server(() => {
    replies = simulate(only: [], () => tasks.map_index(3, _ => upload(safe_recipe())))
    expect replies.map(reply => reply.status()).sorted() == [200, 200, 201]
    expect replies.all(reply => reply.body == replies[0].body)

    wait(1m)  // The spare copies are deleted, which mustn't touch those that the review holds.
    expect stored_count() == 1 and serves(replies[0].text_at("id"), safe_recipe())
  })
}

test "each review keeps its own two files, through a power loss" {
  with_server(() => {
    other_map = plant.replace("V5", "Ventil Ü") + "\r\n"
    (first, second) = (upload(safe_recipe()), upload(safe_recipe(), other_map))
    power_loss()
    start([])

    expect anonymous().get("/reviews/{first.text_at("id")}").body == first.body
    expect serves(first.text_at("id"), safe_recipe())
    expect serves(second.text_at("id"), safe_recipe(), other_map)
  })
}

test "whatever fails, an acknowledged review is kept whole, and a retry doesn't store it twice" {
  with_server(() => {
    replies = simulate(() => tasks.map_index(2, number => upload(safe_recipe(number))))
    for number, reply in replies {
      if reply.end is :status(201) { expect serves(reply.text_at("id"), safe_recipe(number)) }
    }

    for number in 0..2 {
      expect serves(upload(safe_recipe(number)).text_at("id"), safe_recipe(number))
    }

    expect stored_count() == 2
  })
}

test "whatever fails, a repeat is told of a review only once it's safely stored" {
  with_server(() => {
    replies = simulate(() => tasks.map_index(2, _ => upload(safe_recipe())))
    power_loss()
    start([])
    for reply in replies {
      if reply.end is :status(200) | :status(201) {
        expect anonymous().get("/reviews/{reply.text_at("id")}").body == reply.body
        expect serves(reply.text_at("id"), safe_recipe())
      }
    }

    expect stored_count() <= 1
  })
}
