// The ways to run the real server on a simulated network, disk and clock. A test that does so is a
// scene, and scenes/ has a file of them for each subject.
import server/scenarios { anonymous }
import ./samples { example_leaky, example_recovering, example_safe }
import ./scenes/helpers { upload }

with scenarios

pub fn with_server(scenario: fn()) { scenarios.run(main, scenario) }

pub fn with_server_behind_proxy(scenario: fn()) {
  scenarios.run(main, settings: ["STET_BEHIND_PROXY=http", "HOSTS=127.0.0.1"], scenario)
}

// Runs the server with a quota that a test can fill. slow/full.stet fills the real one.
pub fn with_quota(quota: attachments.Options, scenario: fn()) {
  scenarios.run(() => {
    serve(quota) catch _ { return 1 }
    0
  }, scenario)
}

// Starts the server on a copy of this data folder.
pub fn with_data(folder: [(Str, [u8])], scenario: fn()) {
  paths = folder.map(file => "data/{file.0}")
  files = List.filled_by(paths.size, at => (paths[at][..], folder[at].1))
  scenarios.run(main, files: files, scenario)
}

test "the health check says ok" {
  with_server(() => {
    reply = anonymous().get("/healthz")
    expect reply.status() == 200 and reply.body == "ok"
  })
}

test "the examples get the replies that README.md shows" {
  with_server(() => {
    safe = upload(example_safe)
    expect safe.status() == 201 and safe.text_at("id") == "7051473f1dea8c69218fec196d889bc6"
    expect upload(example_recovering).status() == 201

    leak = upload(example_leaky)
    expect leak.status() == 422
    expect leak.body
      == `{"error":"mixture_to_exhaust",`
        + `"message":"Step 2 opens tank to the pump exhaust through V1, V5, V4.",`
        + `"step":2,"valves":["V1","V5","V4"],"volumes":["tank","inlet","pump line","exhaust"]}`
  })
}
