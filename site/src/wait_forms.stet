// The screen where a member reports a wait, and the dialog in which they correct one.
import editing { Draft }
import locale
import router
import widgets/dialog
import widgets/toasts
import ../../src/account
import ../../src/counters { Counter }
import ../../src/report { Report }
import ../../src/waits { OwnWait }
import ./layout { Field, NarrowLayout }

view ReportScreen(counter: Text = "") at "/report" in NarrowLayout {
  live name = await Server.account.my_name()
  live listed = await Server.counters.list()
  live choices = @listed.filter(choice => not choice.is_retired)

  <title>"Report a wait"</title>
  <hgroup>
    <h1>"Report a wait"</h1>
    <p>"Thank you, {@name}. Your wait goes into the curve, and your name doesn't."</p>
  </hgroup>
  if @choices.is_empty() {
    <p class="empty">"No counter is taking reports. Ask a coordinator to list one."</p>
  } else {
    <ReportForm
      key={counter}
      choices={@choices}
      chosen={@choices.first_where(choice => choice.id == counter)}
    />
  }
}

view ReportForm(choices: List<Counter>, chosen: Counter?) {
  var today = locale.local_date(Clock.now(), zone: chosen?.details.zone else "")
  var draft = Draft<Report>.blank().preset((edit new) => {
    if chosen is some(counter) { new.counter_id.set(counter.id) }
    if @today is some(today) { new.date.set(today) }
  })

  <form
    class="card"
    edits={edit @draft}
    key={1}
    on.submit={
      await Server.waits.add(form)
      toasts.show("Your wait has been counted.", kind: :success)
      router.push("/waits")
    }
  >
    <WaitFields report={edit @draft} choices={choices}/>
    <footer><button class="primary">"Report it"</button></footer>
  </form>
}

pub view WaitEditor(wait: OwnWait, listed: List<Counter>, on.close) {
  live choices =
    listed.filter(choice => not choice.is_retired or choice.id == wait.report.counter_id)
  var draft = Draft.of(wait.report)

  <dialog.Dialog aria-label="Correct your wait" on.close={on.close()}>
    <form
      edits={edit @draft}
      key={wait.id}
      on.submit={
        await Server.waits.correct(wait.id, form)
        on.close()
      }
    >
      <h2>"Correct your wait"</h2>
      <WaitFields report={edit @draft} choices={@choices}/>
      <footer>
        <button type="button" on.click={on.close()}>"Cancel"</button>
        <button class="primary">"Save"</button>
      </footer>
    </form>
  </dialog.Dialog>
}

view WaitFields(edit report: Draft<Report>, choices: List<Counter>) {
  live chosen = choices.first_where(choice => choice.id == @report.counter_id.text())

  <div>
    <label>
      "Counter"
      <select value={edit @report.counter_id} required>
        <option value="">"Choose a counter"</option>
        for choice in choices { <option value={choice.id}>{choice.details.name}</option> }
      </select>
    </label>
  </div>
  <Field label="Day" type="date" value={edit @report.date} required/>
  <div class="pair">
    <Field label="Joined the line" type="time" value={edit @report.joined} required/>
    <Field label="Left the line" type="time" value={edit @report.left} required/>
  </div>
  if @chosen is some(counter) and locale.zone_name() != counter.details.zone {
    <small class="muted">"Use the counter's own clock ({counter.details.zone})."</small>
  }

  // Neither is chosen at first, so that nobody who gave up is counted as served by default.
  <fieldset class="outcomes">
    <legend>"How did it end?"</legend>
    <div class="pair">
      <label class="choice">
        <input type="radio" value="served" checked={edit @report.outcome}/>"I was served"
      </label>
      <label class="choice">
        <input type="radio" value="gave_up" checked={edit @report.outcome}/>"I gave up"
      </label>
    </div>
    <small class="muted">"You leave the line when your turn comes, or you walk away."</small>
  </fieldset>
}
