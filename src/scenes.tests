// Helpers for the tests that run the real server on a simulated network, disk and clock. A scene
// starts on 2027-03-01, just after 09:00 UTC.
import json
import server/scenarios { Reply, TestClient, anonymous, as_user }

pub const center_settings: List<Text> = ["CENTER_NAME=center", "CENTER_PASSWORD=center password"]

fn signed_in(path: Str, name: Str) -> TestClient {
  as_user(name).with_login(anonymous().post(path, "name={name}&password={name}+password", :form))
}

pub fn sign_up(name: Str) -> TestClient { signed_in("/join", name) }

pub fn log_in(name: Str) -> TestClient { signed_in("/login", name) }

// A time on the scene's first day, such as "12:30", as the server writes it.
pub fn at(clock: Str) -> Text { "2027-03-01T{clock}:00.000Z" }

pub fn new_round(closes_at: Str, starts_at: Str, ends_at: Str, gap_minutes: Int = 10) -> Text {
  json.object()
    .put("closes_at", closes_at)
    .put("starts_at", starts_at)
    .put("ends_at", ends_at)
    .put("gap_minutes", gap_minutes)
    .finish()
}

// Opens a round that closes at 11:00 and runs from 12:00 to 23:00, with gaps of 10 minutes.
pub fn open_round(center: TestClient) -> Reply {
  center.post("/rounds", new_round(at("11:00"), at("12:00"), at("23:00")))
}
