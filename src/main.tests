// Scenes run the real main on a simulated network, disk and clock.
import server/scenarios
import ./account { joined }  // so that stet eval has it
import ./helpers { finish, hosted_by, picker, play_round, started_by, view_of }  // and these

// Starts the server and runs a scene. stet eval only uses this if `scene` is its one parameter.
pub fn play(scene: fn()) { play_with_files([], scene) }

// The disk starts with `files`.
pub fn play_with_files(files: [(Str, [u8])], scene: fn()) {
  scenarios.run(main, settings: server_settings(), files: files, scene)
}

// A tab keeps the scene's time, so this sets the server's clock back instead.
pub fn play_with_devices_ahead(ahead: Duration, scene: fn()) {
  scenarios.run(() => main_behind(ahead), settings: server_settings(), scene)
}

fn main_behind(by: Duration) -> u8 {
  with Clock = SlowClock { by } { main() }
}

type SlowClock { by: Duration }

SlowClock is Clock {
  fn now(self) -> Moment { Clock.now() - @by }
  fn monotonic(self) -> MonotonicTime { Clock.monotonic() }
  fn monotonic_micros(self) -> Int { Clock.monotonic_micros() }
}

// Every scene has an admin, and a simulated relay for its mail.
fn server_settings() -> List<Text> {
  [
    "ADMIN_EMAIL=admin@example.com",
    "ADMIN_PASSWORD=a-password",
    "SMTP={scenarios.mail_relay_address("smtp")}",
    "MAIL_FROM=app@example.com",
    "SITE_URL=https://app.example",
  ]
}
