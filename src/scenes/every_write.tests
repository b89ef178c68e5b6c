// The requests for the scenes that hold every route to a rule.
import server/scenarios { Call, anonymous }
import ./desk { Desk, usual_rules }

// A request to each route that changes a meet, under a key of its own. They work in this order, on
// a desk with openers. This fails if a route is missing, so add a request for each new one.
pub fn keyed_writes(desk: Desk) -> List<Call> {
  lifter = "{desk.meet}/lifters/1"
  officials = `{"marshal":"marshal","referees":["left","center","right"]}`
  writes = [
    desk.organizer.new_request("PUT", "{desk.meet}/officials", officials),
    desk.organizer.new_request("DELETE", lifter, ""),
    desk.organizer.new_request(
      "POST",
      "{desk.meet}/lifters",
      `{"lot":1,"name":"Ana","coach":"coach"}`,
    ),
    desk.organizer.new_request("PUT", lifter, `{"name":"Anna","coach":"coach"}`),
    desk.coach.new_request("PUT", "{lifter}/snatch/1/weight", `{"kg":100}`),
    desk.coach.new_request("POST", "{lifter}/clean_and_jerk/withdrawal", ""),
    desk.marshal.new_request("DELETE", "{lifter}/clean_and_jerk/withdrawal", ""),
    desk.marshal.new_request("POST", "{desk.meet}/calls", ""),
    desk.marshal.new_request("POST", "{lifter}/snatch/1/start", ""),
    desk.referees[0].new_request("PUT", "{lifter}/snatch/1/verdict", `{"verdict":"good_lift"}`),
  ]

  values: List<Text> = [desk.meet.trim_prefix("/meets/"), "1", "snatch", "clean_and_jerk"]
  for (method, pattern) in scenarios.served_routes() {
    if method == "GET" or not pattern.starts_with("/meets/:id") { continue }
    if method == "DELETE" and pattern == "/meets/:id" { continue }
    paths = scenarios.fill_in_path(pattern, values)
    expect writes.any(write => write.method == method and paths.has(write.path))
  }

  List.filled_by(writes.size, at => Call {
    ..writes[at],
    headers: writes[at].headers + [("idempotency-key", "write-{at}")],
  })
}

// A request to each route that saves anything. They work in this order, on a desk with openers.
pub fn all_writes(desk: Desk) -> List<Call> {
  login = `{"name":"ann","password":"a long password"}`
  others = [
    anonymous().new_request("POST", "/join", login),
    anonymous().new_request("POST", "/login", login),
    desk.coach.new_request("POST", "/logout", ""),
    desk.organizer.new_request("POST", "/meets", "\{\"name\":\"Open\",\"rules\":{usual_rules}}"),
    desk.organizer.new_request("DELETE", desk.meet, ""),
  ]

  for (method, pattern) in scenarios.served_routes() {
    if method == "GET" or pattern.starts_with("/meets/:id") { continue }
    expect others.any(write => write.method == method and write.path == pattern)
  }

  keyed_writes(desk) + others
}
