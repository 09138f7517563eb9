// Scenes run the real main on a simulated network, disk and clock.
import server/scenarios
import ./account { joined }  // so that stet eval has it

// Starts the server and runs a scene. Put any settings that the server needs here, as in "LIMIT=5".
pub fn play(scene: fn()) {
  settings: [Str] = [
    "ADMIN_EMAIL=admin@example.com",
    "ADMIN_PASSWORD=a-password",
    "SMTP={scenarios.mail_relay_address("smtp")}",
    "MAIL_FROM=app@example.com",
    "SITE_URL=https://app.example",
  ]

  scenarios.run(main, settings: settings, scene)
}

// An earlier release saved these files, as a scene began. Its "Post office" is in the zone "EST".
// Ann has reported a wait there, and has just started a timer. Bo, an admin, has invited Cy as one.
const earlier_files = embed "earlier_release/"

// Runs a scene on those files, 10 minutes later.
pub fn play_after_upgrade(scene: fn()) {
  scenarios.run(main, autostart: false, () => {
    for (name, bytes) in earlier_files { scenarios.write_file("data/{name}", bytes) }
    scenarios.wait(10m + 30s)
    scenarios.start([])
    scene()
  })
}
