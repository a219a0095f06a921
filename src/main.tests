// Scenes run the real main on a simulated network, disk and clock. editions.tests has examples.
import server/scenarios
import ./account { joined, signed_in }  // so that stet eval has them
import ./other_release
import ./other_release { Release }

// Put any settings that the server needs here, as in "LIMIT=5".
fn scene_settings() -> List<Text> {
  [
    "ADMIN_EMAIL=admin@example.com",
    "ADMIN_PASSWORD=a-password",
    "SMTP={scenarios.mail_relay_address("smtp")}",
    "MAIL_FROM=app@example.com",
    "SITE_URL=https://app.example",
  ]
}

// Starts the server and runs a scene.
pub fn play(scene: fn()) {
  scenarios.run(main, settings: scene_settings().map(it => it[..]), scene)
}

// The same, on data that another release has saved.
pub fn play_after(release: Release, scene: fn()) {
  scenarios.run(
    main,
    autostart: false,
    settings: scene_settings().map(it => it[..]),
    other_programs: other_release.run,
    () => {
      expect scenarios.run_command("", program: release.name).exit_code == 0
      scenarios.start([])
      scene()
    },
  )
}
