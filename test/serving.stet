// What the scripts share. Each runs in an empty folder, with the program's path in PROGRAM, a free
// port in PORT, and its address in URL.
import exec
import json { Json }
import settings
import web

pub const lifter_count = 200
pub const longest_name = 200

pub data Entry is Json { lot: Int, name: Text, coach: Text, category: Text }
data Login is Json { name: Text, password: Text }
data Joined is Json { token: Text }

// Starts the server, and waits until it says that it's ready.
pub fn start(variables: List<exec.EnvVar> = []) -> exec.Child {
  program = settings.program("PROGRAM") else panic("PROGRAM isn't set")
  options = exec.Start {
    output: :pipe,
    error: :inherit,
    settings: variables,
    overrides: exec.any_environment(),
  }

  :started(server) = exec.start(program, options) else panic("the server didn't start")
  if Exec.stream(server, :output)?.next() is none { panic("the server didn't start") }
  server
}

fn server_url() -> Url { settings.url("URL") else panic("URL isn't set") }

pub fn anonymous() -> web.Client { web.Client { site: web.site(server_url()) } }

pub fn sign_up(name: Str) -> web.Client {
  var client = anonymous()
  login = Login { name, password: "a long password" }
  token = client.post_json<Joined>("/join", json.encode(login)).token
  client.auth = web.bearer_from_secret(copy token, server_url())
  client
}

pub fn put(client: web.Client, path: Url, body: json.Whole) {
  _ = client.request(path, web.Request { method: "PUT", body: :json(body) })
}

pub const new_meet =
  `{"name":"Open","rules":{"changes_allowed":2,"countdown_seconds":60,"change_window_seconds":30}}`

data Created is Json { id: Text }

// Returns its id.
pub fn create_meet(organizer: web.Client) -> Text {
  organizer.post_json<Created>("/meets", new_meet).id
}
