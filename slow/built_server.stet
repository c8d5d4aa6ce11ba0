// Starts the built server and uploads to it, for the scripts in this folder.
import exec
import multipart
import settings
import web

pub const plant: Str = embed "../example/valve-map.json"
pub const data_folder: Literal = "tmp/slow-data"

pub fn client() -> web.Client {
  web.Client { site: web.site(settings.url("URL") else panic("URL isn't set")) }
}

pub fn start() -> exec.Child {
  program = settings.program("PROGRAM") else panic("PROGRAM isn't set")
  options = exec.Start {
    output: :pipe,
    error: :inherit,
    overrides: exec.any_environment(),
    settings: [
      exec.EnvVar { name: "DATA", value: "{data_folder}" },
      exec.EnvVar { name: "STET_BEHIND_PROXY", value: "http" },
      exec.EnvVar { name: "HOSTS", value: "127.0.0.1" },
    ],
  }

  :started(server) = exec.start(program, options) else panic("the server didn't start")
  if Exec.stream(server, :output)?.next() is none { panic("the server didn't start") }
  server
}

// The number picks one of 200 addresses, so that none of them reaches its rate limit.
pub fn upload(api: web.Client, number: Int, recipe: Str, map: Str = plant) -> web.Response {
  form =
    multipart.encode([:file("recipe", "r.json", "", recipe), :file("valve_map", "m.json", "", map)])
  request = web.Request {
    method: "POST",
    headers: [("x-forwarded-for", "192.0.2.{number % 200 + 1}")],
    body: :bytes(form.content_type, form.body),
  }

  :response(response) = api.send("/reviews", request) else panic("there was no response")
  response
}

pub fn check(holds: Bool, what: Str) {
  if holds { return }

  Console.print("expected that {what}")
  panic("a check failed")
}
