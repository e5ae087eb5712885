// Scenes run the real main on a simulated network, disk and clock.
import server/scenarios
import ./helpers/accounts { joined }  // so that stet eval has it

// Starts the server and runs a scene. `stet eval` only finds this if it takes nothing else.
pub fn play(scene: fn()) { play_with(autostart: true, scene) }

// Without `autostart`, the scene has to start the server itself.
pub fn play_with(autostart: Bool, scene: fn()) {
  settings: [Str] = [
    "ADMIN_EMAIL=admin@example.com",
    "ADMIN_PASSWORD=a-password",
    "SMTP={scenarios.mail_relay_address("smtp")}",
    "MAIL_FROM=app@example.com",
    "SITE_URL=https://app.example",
  ]

  scenarios.run(main, autostart: autostart, settings: settings, scene)
}
