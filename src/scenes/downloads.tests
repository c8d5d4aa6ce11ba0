// Downloading a review's two files.
import tasks
import server/scenarios
import ../main { with_server }
import ../samples { safe_recipe }
import ./helpers { serves, upload }

with scenarios

test "operators can download a review while engineers send its files again" {
  with_server(() => {
    id = upload(safe_recipe()).text_at("id")
    simulate(only: [], () => {
      _ = tasks.map_index(3, number => {
        for _ in 0..4 {
          if number == 0 {
            expect upload(safe_recipe()).status() == 200
          } else {
            expect serves(id, safe_recipe())
          }
        }
      })
    })
  })
}
