// Starts the built server and uploads to it, for the scripts here and in slow/.
import exec
import multipart
import settings
import web

pub const plant: Str = embed "../example/valve-map.json"

pub fn client() -> web.Client {
  web.Client { site: web.site(settings.url("URL") else panic("URL isn't set")) }
}

pub fn start(variables: List<exec.EnvVar> = []) -> exec.Child {
  program = settings.program("PROGRAM") else panic("PROGRAM isn't set")
  options = exec.Start {
    output: :pipe,
    error: :inherit,
    overrides: exec.any_environment(),
    settings: variables,
  }

  :started(server) = exec.start(program, options) else panic("the server didn't start")
  if Exec.stream(server, :output)?.next() is none { panic("the server didn't start") }
  server
}

pub const slow_data: Literal = "tmp/slow-data"

// The server keeps its data in `slow_data`, and believes an upload's `sender`.
pub fn start_behind_proxy() -> exec.Child {
  start([
    exec.EnvVar { name: "DATA", value: "{slow_data}" },
    exec.EnvVar { name: "STET_BEHIND_PROXY", value: "http" },
    exec.EnvVar { name: "HOSTS", value: "127.0.0.1" },
  ])
}

// A sender's number picks one of 200 addresses, so that none of them reaches its rate limit.
pub fn upload(api: web.Client, recipe: Str, map: Str = plant, sender: Int? = none) -> web.Response {
  form =
    multipart.encode([:file("recipe", "r.json", "", recipe), :file("valve_map", "m.json", "", map)])
  address = sender.map(number => "192.0.2.{number % 200 + 1}")
  request = web.Request {
    method: "POST",
    headers: if address is some(text) { [("x-forwarded-for", text)] } else { [] },
    body: :bytes(form.content_type, form.body),
  }

  :response(response) = api.send("/reviews", request) else panic("there was no response")
  response
}

pub fn stop_cleanly(server: exec.Child) {
  check(exec.stop(server, :term, 10s) is :exited(0), "the server stops cleanly")
}

pub fn check(holds: Bool, what: Str) {
  if holds { return }

  Console.print("expected that {what}")
  panic("a check failed")
}
