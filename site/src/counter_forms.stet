// The dialogs in which a coordinator lists a counter or edits one.
import editing { Draft }
import locale
import text_search
import widgets/combobox
import widgets/dialog
import ../../share/visible
import ../../src/counters { Counter, Details }
import ../../src/manage
import ./layout { Field }

pub view NewCounterDialog(zones: List<Text>, on.close) {
  live own_zone = locale.zone_name() else "UTC"
  live first_zone = if zones.has(@own_zone) { @own_zone } else { "" }
  var draft = Draft<Details>.blank().preset((edit new) => new.zone.set(@first_zone))

  <dialog.Dialog aria-label="New counter" on.close={on.close()}>
    <form
      edits={edit @draft}
      key={1}
      on.submit={
        _ = await Server.manage.add(form)
        on.close()
      }
    >
      <h2>"New counter"</h2>
      <CounterFields counter={edit @draft} zones={zones}/>
      <footer>
        <button type="button" on.click={on.close()}>"Cancel"</button>
        <button class="primary">"List it"</button>
      </footer>
    </form>
  </dialog.Dialog>
}

pub view CounterEditor(counter: Counter, zones: List<Text>, on.close) {
  var draft = Draft.of(counter.details)

  <dialog.Dialog aria-label="Edit counter" on.close={on.close()}>
    <form
      edits={edit @draft}
      key={counter.id}
      on.submit={
        await Server.manage.update(counter.id, form)
        on.close()
      }
    >
      <h2>"Edit counter"</h2>
      <CounterFields counter={edit @draft} zones={zones}/>
      <footer>
        <button type="button" on.click={on.close()}>"Cancel"</button>
        <button class="primary">"Save"</button>
      </footer>
    </form>
  </dialog.Dialog>
}

view CounterFields(edit counter: Draft<Details>, zones: List<Text>) {
  live typed_zone = @counter.zone.text()
  live matches = matching(zones, visible.text(@typed_zone).replace(" ", "_"))

  <Field label="Name" value={edit @counter.name} placeholder="Post office" required/>
  <Field label="Address (optional)" value={edit @counter.address}/>
  <Field label="Opening hours (optional)" value={edit @counter.hours}/>
  <div>
    <label>
      "Time zone of its clock"
      <combobox.Combobox
        text={@typed_zone}
        options={@matches}
        mode={:auto_highlight}
        no_options="Try the nearest large city."
        form-part={edit @counter.zone}
        on.input={@counter.zone.set(value)}
        on.pick={@counter.zone.set(value)}
      >
        view row(zone) { {zone} }
      </combobox.Combobox>
    </label>
    <small class="muted">"This decides when noon is. It's fixed once a wait is reported."</small>
  </div>
}

// Enter picks the first, so a zone whose whole name was typed goes there.
fn matching(zones: [Text], typed: Str) -> List<Text> {
  found = zones.filter(zone => has_word_starting(zone, typed))
  found.sorted_by(zone => not text_search.equals_no_case(zone, typed))
}

fn has_word_starting(zone: Str, typed: Str) -> Bool {
  ["/", "_", "-"].any(gap => text_search.contains("/{zone}", "{gap}{typed}"))
}
