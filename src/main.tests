// Scenes run the real main on a simulated network, disk and clock.
import server/scenarios
import ./helpers { joined }  // so that stet eval has it

// Starts the server and runs a scene.
pub fn play(scene: fn()) { play_in_zone("UTC0", scene) }

pub fn play_in_zone(zone: Str, scene: fn()) {
  scenarios.run(main, settings: settings_for(zone).map(it => it[..]), scene)
}

// Leaves the scene to start the server, on a disk that has these files.
pub fn play_on_disk(files: [(Str, [u8])], scene: fn()) {
  scenarios.run(
    main,
    autostart: false,
    settings: settings_for("UTC0").map(it => it[..]),
    files: files,
    scene,
  )
}

fn settings_for(zone: Str) -> List<Text> {
  [
    "ADMIN_EMAIL=admin@example.com",
    "ADMIN_PASSWORD=a-password",
    "SMTP={scenarios.mail_relay_address("smtp")}",
    "TZ={zone}",
    "MAIL_FROM=app@example.com",
    "SITE_URL=https://app.example",
  ]
}
