// The limits on an upload's size, on the rate of uploads, and on what's stored.
import multipart
import tasks
import server/attachments
import server/scenarios {
  anonymous, count_files_containing, power_loss, remove_file, set_disk_fault, start, wait,
}
import ../archive
import ../main { with_quota, with_server, with_server_behind_proxy }
import ../samples { plant, recipe_file, safe_recipe }
import ./helpers { path_holding, serves, stored_count, upload }

with scenarios

test "an upload may have 2,000,000 bytes, counting the form's own" {
  with_server(() => {
    recipe = safe_recipe()
    form = multipart.encode([
      :file("recipe", "recipe.json", "application/json", recipe),
      :file("valve_map", "map.json", "application/json", plant),
    ])

    room = 2_000_000 - form.body.size
    expect upload(recipe + " ".repeat(room + 1)).status() == 413
    expect upload(recipe + " ".repeat(room)).status() == 201
  })
}

test "an address gets 429 after 600 uploads in 10 minutes, and holds up nobody else" {
  // Behind a proxy, this header gives a client's address.
  busy = anonymous().with_header("x-forwarded-for", "192.0.2.1")
  other = anonymous().with_header("x-forwarded-for", "192.0.2.2")
  with_server_behind_proxy(() => {
    leaky = recipe_file([`{"open": ["V3", "V4"]}`])
    for _ in 0..599 { expect upload(leaky, client: busy).status() == 422 }
    id = upload(safe_recipe(), client: busy).text_at("id")

    expect upload(safe_recipe(1), client: busy).status() == 429
    expect busy.get("/reviews/{id}/recipe").body == safe_recipe()
    expect stored_count() == 1
    expect upload(safe_recipe(2), client: other).status() == 201

    wait(9m)
    expect upload(safe_recipe(1), client: busy).status() == 429
    wait(2m)
    expect upload(safe_recipe(1), client: busy).status() == 201
  })
}

test "the real quota is 1 GiB, in the files of 50,000 reviews" {
  expect archive.quota.max_bytes_per_owner == 1_073_741_824
  expect archive.quota.max_files_per_owner == 100_000
}

const files_for_two = attachments.Options { ..archive.quota, max_files_per_owner: 4 }

fn fill_and_expect_refusal(status: Int, code: Str) {
  // An upload that isn't stored takes no room.
  leaky = recipe_file([`{"open": ["V3", "V4"]}`])
  first = upload(safe_recipe(0))
  expect upload(leaky).status() == 422 and upload(safe_recipe(0)).status() == 200
  last = upload(safe_recipe(1))
  expect last.status() == 201

  for _ in 0..2 {
    refused = upload(safe_recipe(2))
    expect refused.status() == status and refused.text_at("error") == code

    // Everything else still works, and no review makes way for the new one.
    expect upload(leaky).text_at("error") == "mixture_to_exhaust"
    remove_file(path_holding(safe_recipe(1)))  // Mending it takes no more room.
    again = upload(safe_recipe(1))
    expect again.status() == 200 and again.body == last.body
    expect stored_count() == 2
    expect serves(first.text_at("id"), safe_recipe(0))
      and serves(last.text_at("id"), safe_recipe(1))

    power_loss()  // The count has to outlast it.
    start([])
  }
}

test "once the files fill the quota, a new review gets 403" {
  room = 2 * (safe_recipe().size + plant.size)
  bytes_for_two = attachments.Options { ..archive.quota, max_bytes_per_owner: room }
  with_quota(bytes_for_two, () => fill_and_expect_refusal(403, "over_quota"))
}

test "once there are too many reviews, a new one gets 507" {
  with_quota(files_for_two, () => fill_and_expect_refusal(507, "too_many_files"))
}

test "when engineers race for the last room, just one of them gets it" {
  with_quota(files_for_two, () => {
    expect upload(safe_recipe(3)).status() == 201
    replies = simulate(only: [], () => tasks.map_index(3, number => upload(safe_recipe(number))))
    expect replies.map(reply => reply.status()).sorted() == [201, 507, 507]
    expect stored_count() == 2
    for number, reply in replies {
      if reply.status() == 201 { expect serves(reply.text_at("id"), safe_recipe(number)) }
    }
  })
}

test "on a full disk, a new review gets 507 and leaves nothing behind" {
  with_server(() => {
    kept = upload(safe_recipe(0))
    set_disk_fault(:full)
    expect upload(safe_recipe(1)).status() == 507
    expect upload(recipe_file([`{"open": ["V3", "V4"]}`])).status() == 422
    expect stored_count() == 1 and serves(kept.text_at("id"), safe_recipe(0))

    set_disk_fault(:ok)
    wait(1m)
    expect count_files_containing("Cooldown 1") == 0
    expect serves(upload(safe_recipe(1)).text_at("id"), safe_recipe(1))
  })
}

test "on a full disk, files that are already stored still get their review" {
  with_server(() => {
    first = upload(safe_recipe())
    set_disk_fault(:full)
    expect upload(safe_recipe(1)).status() == 507
    again = upload(safe_recipe())
    expect again.status() == 200 and again.body == first.body
  })
}
