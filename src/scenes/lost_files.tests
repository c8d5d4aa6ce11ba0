// What operators get once the disk has lost or damaged a file, and how it's mended.
import tasks
import server/scenarios {
  Reply, anonymous, count_files_containing, kill, main_host, power_loss, read_file_bytes,
  remove_file, set_disk_fault, start, wait, write_file,
}
import ../main { with_server }
import ../samples { example_recovering, example_safe, plant, recovering_recipe, safe_recipe }
import ./helpers {
  expect_file_lost, path_holding, paths_holding, serves, sheet_of, stored_count, upload,
}

with scenarios

// What can happen to a file that was safely stored. A number picks a place in it.
type Mishap = nothing | lost | cut_at(u32) | flipped_at(u32) | grown | overwritten_by_other_file

fn befall(path: Str, mishap: Mishap, other_path: Str) {
  var held = read_file_bytes(path) else panic("the file is stored")
  match mishap {
    :nothing => {}
    :lost => return remove_file(path)
    :cut_at(place) => held.truncate(place % held.size)
    :flipped_at(place) => held[place % held.size] ^= 1
    :grown => held.push(' ')
    :overwritten_by_other_file => held = read_file_bytes(other_path) else panic("it's stored")
  }

  write_file(path, held)
}

test "a repeat mends a review whose recipe the disk has lost" {
  with_server(() => {
    first = upload(safe_recipe())
    id = first.text_at("id")
    remove_file(path_holding(safe_recipe()))
    expect anonymous().get("/reviews/{id}/recipe").status() == 503

    wait(1h)
    again = upload(safe_recipe())
    expect again.status() == 200 and again.body == first.body
    expect serves(id, safe_recipe())
  })
}

test "a sheet whose file is lost says to send the files again, and is served once they are" {
  with_server(() => {
    id = upload(example_safe).text_at("id")
    remove_file(path_holding(plant))
    expect_file_lost(sheet_of(id))
    expect anonymous().get("/reviews/{id}/valve-map").text_at("error") == "unavailable"

    expect upload(example_safe).status() == 200
    expect sheet_of(id).status() == 200
  })
}

test "a sheet's files are lost if their whole folder is" {
  with_server(() => {
    id = upload(safe_recipe()).text_at("id")
    main_host().edit_disk(disk => {
      disk.files.retain((path, _) => not path.starts_with("data/blobs"))
      disk.folders.retain((path, _) => not path.starts_with("data/blobs"))
    })

    expect_file_lost(sheet_of(id))
  })
}

test "a sheet gets 503 once either file is lost or changed, though another review's is as long" {
  (hit, mishap) = (each(safe_recipe(1), Text(plant)), each(Mishap.lost, Mishap.flipped_at(30)))
  other_map = plant.replace("V5", "V6")
  with_server(() => {
    id = upload(safe_recipe(1)).text_at("id")
    other_id = upload(safe_recipe(2), other_map).text_at("id")
    befall(path_holding(hit), mishap, path_holding(other_map))
    expect_file_lost(sheet_of(id))
    expect sheet_of(other_id).status() == 200
  })
}

test "whatever befalls a stored file, operators can get it once it's been sent again" (
  mishap: Mishap,
  hits_map: Bool,
  is_large: Bool,
  restarts: Bool,
) {
  // A large file is read in several chunks.
  padding = " ".repeat(if is_large { 300_000 } else { 0 })
  (recipe, map) = (safe_recipe() + padding, plant + padding)
  (hit, spared) = if hits_map { (map, recipe) } else { (recipe, map) }
  with_server(() => {
    first = upload(recipe, map)
    (id, path) = (first.text_at("id"), path_holding(hit))
    (sheet, stored_size) = (sheet_of(id).body, read_file_bytes(path)?.size)
    befall(path, mishap, path_holding(spared))
    if restarts {
      kill()
      start([])
    }

    // A download that isn't the reviewed file never looks complete.
    download = anonymous().get("/reviews/{id}/{if hits_map { "valve-map" } else { "recipe" }}")
    expect download.end is not :status(200) or download.body == hit

    // A sheet is only made from the very files that were reviewed.
    is_intact =
      read_file_bytes(path) is some(held) and held.size == stored_size and held.starts_with(hit)
    if is_intact { expect sheet_of(id).status() == 200 } else { expect_file_lost(sheet_of(id)) }

    again = upload(recipe, map)
    expect again.status() == 200 and again.body == first.body and serves(id, recipe, map)
    expect sheet_of(id).body == sheet

    // The old copies are deleted, and the new ones last.
    wait(1m)
    power_loss()
    start([])
    expect serves(id, recipe, map) and stored_count() == 1
    expect count_files_containing(`"still_heater"`) == 1
  })
}

test "a sheet is still right if a lost file has an intact copy in another review" {
  with_server(() => {
    id = upload(safe_recipe()).text_at("id")
    (sheet, path) = (sheet_of(id).body, path_holding(plant))
    expect upload(recovering_recipe()).status() == 201
    remove_file(path)
    expect anonymous().get("/reviews/{id}/valve-map").status() == 503
    expect sheet_of(id).body == sheet
  })
}

test "operators can read a sheet from another review's copy while engineers send that again" {
  with_server(() => {
    id = upload(safe_recipe()).text_at("id")
    sheet = sheet_of(id).body
    remove_file(path_holding(plant))
    expect upload(recovering_recipe()).status() == 201
    simulate(only: [], () => {
      _ = tasks.map_index(4, number => {
        for _ in 0..3 {
          if number < 2 {
            expect upload(recovering_recipe()).status() == 200
          } else {
            expect sheet_of(id).body == sheet
          }
        }
      })
    })
  })
}

// Asks for a sheet, and does `meanwhile` while the server is held up reading the file at this path.
fn held_up_sheet(id: Str, path: Str, meanwhile: concurrent fn()) -> Reply {
  set_disk_fault(:stalled(path))
  (sheet, _, _) = tasks.all(
    () => sheet_of(id),
    () => {
      wait(1s)
      meanwhile()
    },

    // By then, any copies that were replaced are deleted. Calls to the sheet's core have to wait.
    () => {
      wait(6s)
      set_disk_fault(:ok)
    },
  )

  sheet
}

test "a sheet is served from another review's copy, though that review is sent again meanwhile" {
  with_server(() => {
    id = upload(example_safe).text_at("id")
    sheet = sheet_of(id).body
    remove_file(path_holding(plant))
    expect upload(example_recovering).status() == 201

    reply = held_up_sheet(id, path_holding(example_safe), () => {
      expect upload(example_recovering).status() == 200
    })

    expect reply.body == sheet
  })
}

test "a sheet is served from an upload that began before it, and is still being stored" {
  with_server(() => {
    id = upload(safe_recipe()).text_at("id")
    sheet = sheet_of(id).body
    remove_file(path_holding(plant))

    set_disk_fault(:slow(2s))
    (again, reply) = tasks.all(
      () => upload(safe_recipe()),
      () => {
        wait(1s)
        expect paths_holding(plant).is_empty()
        sheet_of(id)
      },
    )

    expect again.status() == 200 and reply.body == sheet
  })
}

// Two recipes and two maps make four reviews, so each file is stored twice.
type Pair = Int where 0 <= it < 4

fn files_of(pair: Pair) -> (Text, Text) {
  (safe_recipe(pair / 2), plant.replace("V5", "V{5 + pair % 2}"))
}

fn upload_pair(pair: Pair) -> Reply {
  (recipe, map) = files_of(pair)
  upload(recipe, map)
}

test "whatever is lost or being uploaded, a sheet is served if the disk has copies of its files" (
  asked_for: Pair,
  loses_recipe: Pair?,
  loses_map: Pair?,
  repeats: [Pair?; 4],
) {
  with_server(() => {
    // The search for a sheet's files gets held up at this recipe. Its map is padded, so that it
    // can't stand in for one that's lost.
    expect upload(safe_recipe(9), plant + " ").status() == 201
    obstacle = path_holding(safe_recipe(9))

    var ids = List<Text>()
    for pair in 0..4 {
      (recipe, map) = files_of(pair)
      earlier = paths_holding(recipe) + paths_holding(map)
      ids.push(upload_pair(pair).text_at("id"))
      for (file, loser) in [(recipe, loses_recipe), (map, loses_map)] {
        if loser != pair { continue }
        for path in paths_holding(file) {
          if not earlier.has(path) { remove_file(path) }
        }
      }
    }

    sheet = sheet_of(ids[asked_for])
    reply = held_up_sheet(ids[asked_for], obstacle, () => {
      _ = tasks.map(repeats, repeat => {
        if repeat is some(pair) { expect upload_pair(pair).status() == 200 }
      })
    })

    expect sheet.status() == 200 and reply.body == sheet.body
  })
}
