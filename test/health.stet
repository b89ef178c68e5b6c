// Removes the built server's data files, which fails its writes in ways that a scene's disk
// doesn't.
import exec
import io
import json
import tasks
import web
import ./serving { anonymous, new_meet, sign_up, start }

fn post(body: json.Whole) -> web.Request { web.Request { method: "POST", body: :json(body) } }

fn check_status(client: web.Client, path: Url, request: web.Request, wanted: Int) {
  :response(reply) = client.send(path, request) else panic("there's no reply")
  if reply.status != wanted { panic("{path} got {reply.status}, and not {wanted}") }
}

// Checks its answer a second from now.
fn check_health(wanted: Int) {
  _ = tasks.sleep(1s)
  check_status(anonymous(), "/healthz", web.Request {}, wanted)
}

fn main() {
  server = start()
  olga = sign_up("olga")
  check_health(200)
  for name in io.list_names("data") { io.remove("data/{name}") }
  check_status(olga, "/meets", post(new_meet), 503)
  check_health(503)
  _ = exec.stop(server, :kill, 0s)
}
