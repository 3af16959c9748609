// Stating and retracting a cost. secrecy.tests checks that nothing else gives one away.
import server/scenarios
import /src/main { with_server }
import ./helpers { open_port, state_cost, wait_until }

with scenarios

test "an agent states, changes and retracts a cost until closing" {
  with_server(() => {
    port = open_port()
    ship = port.enter("Aurora", "ann", "04:00")
    for cents in [-1, 1_000_000_001] { expect state_cost(port.ann, ship, cents).status() == 400 }
    expect state_cost(port.ann, ship, 500).status() == 204
    expect port.ann.delete("{ship}/cost").status() == 204
    expect port.ann.get("{ship}/cost").json_at("cents_per_hour") == "null"
    for cents in [600, 700] { expect state_cost(port.ann, ship, cents).status() == 204 }

    wait_until("05:00")
    expect state_cost(port.ann, ship, 800).text_at("error") == "closed"
    expect port.ann.delete("{ship}/cost").text_at("error") == "closed"
    expect port.ann.get("{ship}/cost").int_at("cents_per_hour") == 700
  })
}

test "neither the center nor another agent can read or change a cost" {
  with_server(() => {
    port = open_port()
    ship = port.enter("Aurora", "ann", "04:00")
    _ = state_cost(port.ann, ship, 500)
    for other in [port.center, port.bo] {
      expect other.get("{ship}/cost").status() == 404
      expect other.delete("{ship}/cost").status() == 404
      expect state_cost(other, ship, 1).status() == 404
    }
  })
}
