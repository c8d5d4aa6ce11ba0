// These tests run the real server on a simulated network, disk and clock.
import server/scenarios { anonymous }

with scenarios

fn with_server(scenario: fn()) { scenarios.run(main, scenario) }

test "a new server has no reviews" {
  with_server(() => {
    expect anonymous().get("/reviews").body == `{"reviews":[],"next":null}`
  })
}
