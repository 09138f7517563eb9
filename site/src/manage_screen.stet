// Where a coordinator lists, edits and retires counters.
import calls
import icons { Icon }
import extra/data_table
import widgets/dialog
import ../../src/counters { Counter }
import ../../src/manage
import ./counter_forms { CounterEditor, NewCounterDialog }
import ./layout { Layout }
import ./pager { Pager }

const columns = [
  data_table.column("details.name", "Counter", cell_class: "wrap"),
  data_table.column("details.address", "Address", cell_class: "wrap"),
  data_table.column("details.zone", "Time zone"),
  data_table.column("is_retired", "Status"),
  data_table.actions_column("Actions", width: 180),
]

view ManageScreen() at "/manage" in Layout {
  live zones = await Server.manage.zone_names()
  live listed = await Server.counters.list()
  live table = data_table.table(@listed, counter => counter.id, columns)
  var is_adding = false
  var editing_id: Text? = none

  <title>"Manage counters"</title>
  <header>
    <hgroup>
      <h1>"Manage counters"</h1>
      <p>"List the places where people walk in and wait their turn."</p>
    </hgroup>
    <button class="primary" on.click={@is_adding = true}>
      <Icon name={icons.plus}/>"List a counter"
    </button>
  </header>
  <data_table.Table table={@table} label="Counters" empty="No counters are listed yet.">
    view cell(counter, field) {
      match field {
        "details.name" => <a href="/counters/{counter.id}">{counter.details.name}</a>
        "is_retired" => <Status is_retired={counter.is_retired}/>
        "actions" => <Actions counter={counter} on.open={@editing_id = counter.id}/>
        else => "{@table.cell_text(counter, field)}"
      }
    }
  </data_table.Table>
  <Pager table={@table}/>

  if @is_adding {
    <NewCounterDialog zones={@zones} on.close={@is_adding = false}/>
  }
  for counter in @listed if counter.id == @editing_id {
    <CounterEditor counter={counter} zones={@zones} on.close={@editing_id = none}/>
  }
}

view Status(is_retired: Bool) {
  <span class="status" class.success={not is_retired}>
    if is_retired { "Retired" } else { "Taking reports" }
  </span>
}

view Actions(counter: Counter, on.open) {
  live name = counter.details.name
  live decision = calls.deciding_on(counter)

  action retire() {
    skip if running

    detail = "It will take no new waits. Its curves stay, and you can bring it back."
    if await dialog.confirm("Retire {@name}?", detail: detail, accept: "Retire") {
      await Server.manage.set_retired(@decision.seen, true)
    }
  }

  <button class="ghost small" aria-label="Edit {@name}" on.click={on.open()}>"Edit"</button>
  if counter.is_retired {
    <button
      class="ghost small"
      aria-label="Bring back {@name}"
      on.click={await Server.manage.set_retired(@decision.seen, false)}
    >
      "Bring back"
    </button>
  } else {
    <button class="ghost small" aria-label="Retire {@name}" on.click={retire()}>"Retire"</button>
  }
}
