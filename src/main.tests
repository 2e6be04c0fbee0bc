// Scenes run the real main on a simulated network, disk and clock.
import test_tabs { css }
import server/scenarios
import ./support/accounts { signed_in }
import ./support/workshop { busy_workshop }

// Starts the server and runs a scene.
pub fn play(scene: fn()) {
  settings: [Str] = [
    "ADMIN_EMAIL=admin@example.com",
    "ADMIN_PASSWORD=a-password",
    "SMTP={scenarios.mail_relay_address("smtp")}",
    "MAIL_FROM=app@example.com",
    "SITE_URL=https://app.example",
  ]

  scenarios.run(main, settings: settings, scene)
}

// README.md gives this as its example.
test "a new cutter has an estimate after its first run and grind" with scenarios, test_tabs {
  play(() => {
    tab = signed_in("admin").open_tab("/")
    tab.click("Register a cutter")
    tab.type("Number", "H-1")
    tab.type("Type", "Hob m2")
    tab.type("Starting thickness (mm)", "12")
    tab.type("Minimum thickness (mm)", "10")
    tab.click("Register")
    expect tab.texts(css("td .gears-left")) == ["No history"]

    tab.click("Take H-1")
    tab.type("Gears cut with H-1", "100")
    tab.click("Hand in H-1")
    tab.click("Toolroom")
    tab.type("Ground off H-1 (mm)", "0.3")
    tab.click("Record sharpening H-1")
    tab.click("Cabinet")
    expect tab.texts(css("td :is(.where, .thickness, .sharpenings-left, .gears-left)"))
      == ["Ready", "11.700 mm", "5", "≈ 600"]
    expect tab.texts(css(".headline .figure")) == ["600"]
  })
}

test "nothing that someone presses in a busy workshop breaks the page" with scenarios, test_tabs {
  set_time_limit(3m)
  play(() => {
    _ = busy_workshop()
    signed_in(each("ann", "tess")).open_tab("/").run_random_steps(60)
  })
}
