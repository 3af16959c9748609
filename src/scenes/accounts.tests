// Joining, logging out, and replacing the center's account.
import server/scenarios { TestClient, anonymous, power_loss, start }
import /src/main { with_server }
import ./helpers {
  Port, as_emergency, center_named, center_settings, cost_seen_by, log_in, open_port, open_round,
  send_password, sign_up, state_cost,
}

with scenarios

test "an agent can't sign up by an email address, which the center couldn't pick" {
  with_server(() => {
    body = `{"name":"ann@example.com","password":"a long password"}`
    expect anonymous().post("/join", body).status() == 400
  })
}

test "a session that has logged out can't reach a cost" {
  with_server(() => {
    port = open_port()
    ship = port.enter("Aurora", "ann", "04:00")
    expect state_cost(port.ann, ship, 500).status() == 204
    expect port.ann.post("/logout", "").status() == 204
    expect port.ann.get("{ship}/cost").status() == 401
    expect log_in("ann").get("{ship}/cost").int_at("cents_per_hour") == 500
  })
}

// Restarts the server with the center's account "harbor". Returns the port with that as its center.
fn replace_center(port: Port) -> Port {
  start(center_named("harbor"))
  Port { ..port, center: log_in("harbor") }
}

test "a new center's account shuts the old one, and leaves agents and rounds alone" {
  with_server(() => {
    leaked = open_port()
    aurora = leaked.enter("Aurora", "ann", "04:00")
    _ = state_cost(leaked.ann, aurora, 500)
    port = replace_center(leaked)
    expect port.try_enter("Borealis", "bo", "04:30").status() == 201

    expect send_password("/login", "center").status() == 403
    expect send_password("/join", "center").status() == 409
    expect leaked.center.get(aurora).status() == 401
    expect leaked.try_enter("Mercy", "bo", "04:00", as_emergency).status() == 401
    expect port.queue_seen_by(port.center) == ["Aurora 06:00", "Borealis 07:00"]
    expect cost_seen_by(port.ann, aurora) == "500"
  })
}

test "a start that creates no center's account changes no account and ends no session" {
  with_server(() => {
    port = replace_center(open_port())
    unset: List<Text> = ["CENTER_NAME=", "CENTER_PASSWORD="]
    for i, restart in [center_named("harbor"), unset, center_named("ann"), center_settings] {
      start(restart)
      expect port.try_enter("Ship {i}", "ann", "04:00").status() == 201
      expect send_password("/login", "center").status() == 403
      expect open_round(port.ann).status() == 403
    }
  })
}

type AccountName = center | harbor | pilot | ann

// In capitals, a name is the same account's but comes with another password.
type AccountStep =
  | join(AccountName)
  | start_as(AccountName)
  | start_in_capitals(AccountName)
  | start_with_short_password(AccountName)
  | start_unset

fn expect_shut(name: Str, former: TestClient) {
  expect send_password("/login", name).status() == 403
  for (method, pattern) in scenarios.served_routes() {
    if pattern is "/join" | "/login" | "/healthz" { continue }
    for path in scenarios.fill_in_path(pattern, ["x"]) {
      expect former.call(method, path, "").status() == 401
    }
  }
}

test "after any starts and sign-ups, only the newest center's account works" (
  steps: List<AccountStep>,
) {
  set_time_limit(5m)
  with_server(() => {
    var centers: List<(Text, TestClient)> = [("center", log_in("center"))]
    var agents = List<TestClient>(), taken = Set.of(["center"])
    for step in steps.first_items(6) {
      match step {
        :join(name) => if taken.add(name.name) {
          agents.push(sign_up(name.name))
        } else {
          expect send_password("/join", name.name).status() == 409
        }
        :start_as(name) | :start_in_capitals(name) => {
          spelled = if step is :start_as(_) { name.name } else { name.name.upper_ascii() }
          start(center_named(spelled))
          if taken.add(name.name) { centers.push((spelled, log_in(spelled))) }
        }
        :start_with_short_password(name) => start(["CENTER_NAME={name.name}", "CENTER_PASSWORD=x"])
        :start_unset => start(["CENTER_NAME=", "CENTER_PASSWORD="])
      }

      (name, newest) = centers[centers.size - 1]
      for client in [newest, log_in(name)] { expect client.delete("/rounds/x").status() == 404 }
      for agent in agents { expect agent.delete("/rounds/x").status() == 403 }
      for (earlier, former) in centers[..centers.size - 1] { expect_shut(earlier, former) }
    }
  })
}

test "whatever fails as the center's account is replaced, just one account works" {
  set_time_limit(5m)
  with_server(() => {
    leaked = log_in("center")
    simulate(() => start(center_named("harbor")))
    power_loss()
    start(["CENTER_NAME=", "CENTER_PASSWORD="])
    if send_password("/login", "harbor").status() == 200 {
      expect_shut("center", leaked)
    } else {
      expect open_round(leaked).status() == 201
    }
  })
}
