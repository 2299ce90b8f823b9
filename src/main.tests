// Scenes run the real main on a simulated network, disk and clock.
import tasks
import server/scenarios
import ./helpers/accounts { invited }  // so that stet eval has it

// Starts the server and runs a scene. Put any settings that the server needs here, as in "LIMIT=5".
pub fn play(scene: fn()) {
  settings: [Str] = [
    "ADMIN_EMAIL=admin@example.com",
    "ADMIN_PASSWORD=a-password",
    "SMTP={scenarios.mail_relay_address("smtp")}",
    "MAIL_FROM=app@example.com",
    "SITE_URL=https://app.example",
  ]

  scenarios.run(main, settings: settings, scene)
}

// Makes `count` calls at once, and returns their statuses. A simulation of the whole server only
// has time for a few orders, so it's repeated with each caller held back by a little, and by more.
pub fn race(count: Int, call: concurrent fn(Int) -> Int) -> List<Int> {
  (late, delay) = (each(0..count), each(0ms, 1ms, 5ms, 50ms))
  simulate(only: [], () => tasks.map_index(count, i => {
    if i == late { _ = tasks.sleep(delay) }
    call(i)
  }))
}
