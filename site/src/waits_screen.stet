// A member's own waits, which they can correct or delete.
import calls
import icons { Icon }
import locale
import extra/data_table
import widgets/dialog
import ../../src/counters
import ../../src/undo
import ../../src/waits { OwnWait }
import ./layout { Layout }
import ./pager { Pager }
import ./undo_offer { UndoOffer }
import ./wait_forms { WaitEditor }
import ./wording

const columns = [
  data_table.column("counter_name", "Place", cell_class: "wrap"),
  data_table.column("report.date", "Date"),
  data_table.column("report.joined", "In line"),
  data_table.column("minutes", "Wait"),
  data_table.column("report.outcome", "Ending"),
  data_table.actions_column("Actions", width: 170),
]

view MyWaits() at "/waits" in Layout {
  live mine = await Server.waits.mine()
  live listed = await Server.counters.list()
  live offer = await Server.undo.offer()
  live table = data_table.table(@mine, wait => wait.id, columns)
  var editing_id: Text? = none

  // If another device deletes the wait that's being corrected, an undo mustn't reopen its dialog.
  task stop_editing {
    run while @editing_id is some(id) and not @mine.any(wait => wait.id == id)

    @editing_id = none
  }

  <title>"My waits"</title>
  <header>
    <hgroup>
      <h1>"My waits"</h1>
      <p>"Only you can see this list, or change what's on it."</p>
    </hgroup>
    <a class="button primary" href="/report"><Icon name={icons.plus}/>"Report a wait"</a>
  </header>
  <UndoOffer offer={@offer}/>
  <data_table.Table table={@table} label="Your waits" empty="You haven't reported a wait yet.">
    view cell(wait, field) {
      report = wait.report
      match field {
        "counter_name" => <a href="/counters/{report.counter_id}">{wait.counter_name}</a>
        "report.date" => "{locale.date(report.date)}"
        "report.joined" => <span>
          "{locale.time(report.joined)} to "
          <span class="unbroken">{locale.time(report.left)}</span>
        </span>
        "minutes" => "{wording.wait_length(wait.minutes, report.outcome)}"
        "report.outcome" => <span class="badge" class.success={report.outcome is :served}>
          {wording.outcome(report.outcome)}
        </span>
        else => <Actions wait={wait} on.open={@editing_id = wait.id}/>
      }
    }
  </data_table.Table>
  <Pager table={@table}/>

  for wait in @mine if wait.id == @editing_id {
    <WaitEditor wait={wait} listed={@listed} on.close={@editing_id = none}/>
  }
}

view Actions(wait: OwnWait, on.open) {
  live day = locale.date(wait.report.date, :month_and_day)
  live name = "{wait.counter_name}, {@day}, {locale.time(wait.report.joined)}"
  live decision = calls.deciding_on(wait.report)

  action delete() {
    skip if running

    detail = "{@name}. It will no longer count toward the curve."
    if await dialog.confirm(
      "Delete this wait?",
      detail: detail,
      accept: "Delete",
      is_destructive: true,
    ) {
      await Server.waits.delete(wait.id, @decision.seen)
    }
  }

  <button class="ghost small" aria-label="Correct {@name}" on.click={on.open()}>"Correct"</button>
  <button class="ghost small" aria-label="Delete {@name}" on.click={delete()}>"Delete"</button>
}
