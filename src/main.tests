// Scenes run the real main on a simulated network, disk and clock.
import server/scenarios { TestClient }
import ./scenes { signed_in }  // so that stet eval has it

// Starts the server and runs a scene. Put any settings that the server needs here, as in "LIMIT=5".
pub fn play(scene: fn()) { play_on([], scene) }

// Starts from a folder of data that an older release saved. Each change then has to be `keyed`.
pub fn play_in(folder: [(Str, [u8])], scene: fn()) {
  paths = folder.map(file => "data/{file.0}")
  play_on(List.filled_by(folder.size, i => (paths[i][..], folder[i].1)), scene)
}

// A scene's own keys would be the ones that the older shop's scene used up.
pub fn keyed(client: TestClient, key: Str) -> TestClient {
  client.with_header("idempotency-key", key)
}

// The disk starts with these files.
fn play_on(files: [(Str, [u8])], scene: fn()) {
  settings: [Str] = [
    "ADMIN_EMAIL=owner@example.com",
    "ADMIN_PASSWORD=a-password",
    "SMTP={scenarios.mail_relay_address("smtp")}",
    "MAIL_FROM=app@example.com",
    "SITE_URL=https://app.example",
  ]

  scenarios.run(main, settings: settings, files: files, scene)
}
