// Scenes run the real main on a simulated network, disk and clock.
import server/scenarios
import ./scenes { joined, signed_in }  // so that stet eval has them

// Starts the server and runs a scene.
pub fn play(scene: fn()) { play_in_zone("UTC0", scene) }

pub fn play_in_zone(zone: Str, scene: fn()) { play_with(zone, [], scene) }

// The release before copies could be shared within a day saved these files, in a scene. They have
// the typical list and two orders:
// - Ann's is waiting, and has a copy each for Driver's license and Bank account on March 8.
// - Bo's is for Passport on March 22, and is ready already, though the wedding is on March 20.
const old_log: [u8] = embed "../test/old_data/state.0"
const old_spare_log: [u8] = embed "../test/old_data/state.1"
const old_log_end: [u8] = embed "../test/old_data/state.end"

pub const old_data: [(Str, [u8])] = [
  ("data/state.0", old_log),
  ("data/state.1", old_spare_log),
  ("data/state.end", old_log_end),
]

pub fn play_on(files: [(Str, [u8])], scene: fn()) { play_with("UTC0", files, scene) }

fn play_with(zone: Str, files: [(Str, [u8])], scene: fn()) {
  settings: [Str] = [
    "TZ={zone}",
    "ADMIN_EMAIL=admin@example.com",
    "ADMIN_PASSWORD=a-password",
    "SMTP={scenarios.mail_relay_address("smtp")}",
    "MAIL_FROM=app@example.com",
    "SITE_URL=https://app.example",
  ]

  scenarios.run(main, settings: settings, files: files, scene)
}
