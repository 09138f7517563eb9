// A member's running timer, which follows them to every screen and device.
import calls { Seen }
import icons { Icon }
import locale
import widgets/dialog
import widgets/toasts
import ../../share/remaining
import ../../share/tally { Outcome }
import ../../src/curves
import ../../src/timer { Running }
import ./picture { curve_for }
import ./wording

pub view StartButton(counter_id: Str) {
  live current = Server.timer.current()

  if @current is some(none) {
    <button class="primary" on.click={await Server.timer.start(counter_id)}>
      <Icon name={icons.timer}/>"I'm in line now"
    </button>
  }
}

pub view TimerBar() {
  live current = Server.timer.current()

  if @current is some(some(running)) { <RunningTimer key={running.joined} running={running}/> }
}

view RunningTimer(running: Running) {
  // allow(unchecked-edit): an edit to the counter mustn't stop the member's first press.
  live seen = Seen.of(running)
  var now = Clock.now()

  // The device's clock may be a little behind the server's.
  live minutes = max(0, (@now - running.joined) / 1m)

  task keep_time {
    loop {
      await sleep(5s)
      @now = Clock.now()
    }
  }

  <aside aria-label="Your timer">
    <strong class="elapsed" role="timer">"{@minutes} min"</strong>
    <div class="details">
      <p>
        "In line at " <a href="/counters/{running.counter_id}">{running.counter_name}</a>
        " since {locale.moment_time(running.joined, zone: running.zone)}"
      </p>
      <HowMuchLonger counter_id={running.counter_id} elapsed={@minutes}/>
    </div>
    <div class="row">
      <button class="ending" on.click={await finish(@seen, :served)}>"It's my turn"</button>
      <button class="ending" on.click={await finish(@seen, :gave_up)}>"I'm giving up"</button>
      <button class="ghost" on.click={await discard(@seen)}>"Discard"</button>
    </div>
  </aside>
}

// This reads the same curves as any visitor, so it can tell nothing more than they do.
view HowMuchLonger(counter_id: Str, elapsed: Size) {
  live picture = Server.curves.one(counter_id, :all_time)
  live part = Server.timer.day_part()

  if @picture is some(picture) and @part is some(some(part)) {
    curve = curve_for(picture, part)
    <p class="remaining">{wording.how_much_longer(remaining.after(curve.tallies, elapsed))}</p>
  }
}

fn finish(seen: Seen<Running>, outcome: Outcome) {
  minutes = await Server.timer.finish(seen, outcome)
  toasts.show("Counted as a wait of {wording.wait_length(minutes, outcome)}.", kind: :success)
}

fn discard(seen: Seen<Running>) {
  detail = "This wait won't be counted. If you walked away, choose “I'm giving up” instead."
  if await dialog.confirm(
    "Discard this timer?",
    detail: detail,
    accept: "Discard it",
    is_destructive: true,
  ) {
    await Server.timer.discard(seen)
  }
}
