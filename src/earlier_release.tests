import server/scenarios
import ./main

// An earlier release saved these files, as a scene began. Its "Post office" is in the zone "EST".
// Ann has reported a wait there, and has just started a timer. Bo, an admin, has invited Cy as one.
const earlier_files = embed "earlier_release/"

// Runs a scene on those files, 10 minutes later.
pub fn play_after_upgrade(scene: fn()) {
  scenarios.run(main.main, autostart: false, () => {
    for (name, bytes) in earlier_files { scenarios.write_file("data/{name}", bytes) }
    scenarios.wait(10m + 30s)
    scenarios.start([])
    scene()
  })
}
