// Scenes run the real main on a simulated network, disk and clock.
import server/scenarios
import ./account { joined }  // so that stet eval has it

// Starts the server and runs a scene.
pub fn play(scene: fn()) { play_on([], scene) }

// The same, on an embedded copy of a data folder that an earlier release saved.
pub fn play_on(saved: [(Str, [u8])], scene: fn()) {
  paths = saved.map(it => Text("data/{it.0}"))
  files = List.filled_by(saved.size, i => (paths[i][..], saved[i].1))
  settings: [Str] = [
    "ADMIN_NAME=Ada",
    "ADMIN_EMAIL=admin@example.com",
    "ADMIN_PASSWORD=a-password",
    "SMTP={scenarios.mail_relay_address("smtp")}",
    "MAIL_FROM=app@example.com",
    "SITE_URL=https://app.example",
  ]

  scenarios.run(main, settings: settings, files: files, scene)
}
