// Scenes run the real main on a simulated network, disk and clock.
import server/scenarios
import ./account { joined }  // so that stet eval has it
import ./busy_workshop       // for stet eval too

// Starts the server and runs a scene.
pub fn play(scene: fn()) { play_with(main, scene) }

// The same with another ADMIN_EMAIL, or with a `program` that first saves some old records.
pub fn play_with(program: concurrent fn() -> u8, admin: Str = "foreman@example.com", scene: fn()) {
  admin_setting: Text = "ADMIN_EMAIL={admin}"
  settings: [Str] = [
    admin_setting,
    "ADMIN_PASSWORD=a-password",
    "SMTP={scenarios.mail_relay_address("smtp")}",
    "MAIL_FROM=app@example.com",
    "SITE_URL=https://app.example",
  ]

  scenarios.run(program, settings: settings, scene)
}
