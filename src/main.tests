// Scenes run the real main on a simulated network, disk and clock.
import test_tabs
import server/scenarios
import ./account { signed_in }
import ./workshop { busy_workshop }

// Starts the server and runs a scene.
pub fn play(scene: fn()) {
  settings: [Str] = [
    "ADMIN_EMAIL=admin@example.com",
    "ADMIN_PASSWORD=a-password",
    "SMTP={scenarios.mail_relay_address("smtp")}",
    "MAIL_FROM=app@example.com",
    "SITE_URL=https://app.example",
  ]

  scenarios.run(main, settings: settings, scene)
}

test "nothing that someone presses in a busy workshop breaks the page" with scenarios, test_tabs {
  set_time_limit(3m)
  play(() => {
    _ = busy_workshop()
    signed_in(each("ann", "tess")).open_tab("/").run_random_steps(60)
  })
}
