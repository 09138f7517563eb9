// Data folders that earlier releases saved, each as a scene began.
import server/scenarios
import ./main

// Ann has just reported mornings of 1 to 30 minutes, giving up on every fifth.
pub const before_daily_limit = embed "earlier_releases/before_daily_limit/"

// "Post office" is in the zone "EST". Ann has reported a wait there, and has just started a timer.
// Bo, an admin, has invited Cy as one.
pub const before_invitation_senders = embed "earlier_releases/before_invitation_senders/"

// Runs a scene on one of those folders, 10 minutes later.
pub fn play_after_upgrade(files: [(Str, [u8])], scene: fn()) {
  scenarios.run(main.main, autostart: false, () => {
    for (name, bytes) in files { scenarios.write_file("data/{name}", bytes) }
    scenarios.wait(10m + 30s)
    scenarios.start([])
    scene()
  })
}
