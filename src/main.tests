// Scenes run the real main on a simulated network, disk and clock.
import tasks
import server/scenarios { wait }
import ./account { joined }  // so that stet eval has it

// Starts the server and runs a scene.
pub fn play(scene: fn()) { play_with(main, autostart: true, scene) }

// Put any settings that the server needs here, as in "LIMIT=5".
pub fn play_with(program: concurrent fn() -> u8, autostart: Bool, scene: fn()) {
  settings: [Str] = [
    "ADMIN_EMAIL=admin@example.com",
    "ADMIN_PASSWORD=a-password",
    "SMTP={scenarios.mail_relay_address("smtp")}",
    "MAIL_FROM=app@example.com",
    "SITE_URL=https://app.example",
  ]

  scenarios.run(program, autostart: autostart, settings: settings, scene)
}

// Makes `count` calls at about the same time, and returns their results. A simulation tries only
// some ten orders of a whole server's tasks, so this has one for each way to stagger the callers.
pub fn race<T: Owned, E: Owned>(count: Size, call: concurrent fn(Int) -> T fails E) -> List<T> {
  delays = List.filled_by(count, _ => each(0ms, 1ms, 4ms))
  simulate(only: [], () => tasks.map_index(count, i => {
    wait(delays[i])
    call(i)
  }))
}
