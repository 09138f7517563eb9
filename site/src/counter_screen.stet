// One counter's curves, which anyone may see.
import icons { Icon }
import ../../share/period { Period }
import ../../src/account
import ../../src/counters { Counter }
import ../../src/curves
import ./explorer { Explorer }
import ./layout { Layout }
import ./minute_table { MinuteTables }
import ./picture { has_no_reports }
import ./summary { Summaries }
import ./timer_bar { StartButton }
import ./wording

view CounterScreen(id: Text, edit period: Period = :all_time) at "/counters/{id}" in Layout {
  live picture = await Server.curves.one(id, @period)
  live me = await Server.account.me()
  live is_empty = has_no_reports(@picture)

  <title>{@picture.counter.details.name}</title>
  <Heading counter={@picture.counter} is_member={@me is not none}/>
  <div class="picture">
    <div class="card stack">
      <div class="segmented" role="group" aria-label="Period">
        for choice in Period.all key choice {
          <button aria-pressed={choice == @period} on.click={@period = choice}>
            {choice.label}
          </button>
        }
      </div>
      <Summaries picture={@picture}/>
      <small class="muted">
        "If you stay for the typical wait, you have at least an even chance of being served. "
        "A morning wait is one that began before noon."
      </small>
    </div>
    if @is_empty {
      <p class="empty">"There's no curve for this period yet. It starts with the first report."</p>
    } else {
      <Explorer morning={@picture.morning} afternoon={@picture.afternoon}/>
    }
  </div>
  if not @is_empty {
    <MinuteTables picture={@picture}/>
  }
}

view Heading(counter: Counter, is_member: Bool) {
  <header>
    <hgroup>
      <h1>{counter.details.name}</h1>
      <p>{wording.whereabouts(counter.details.address, counter.details.hours)}</p>
    </hgroup>
    if not counter.is_retired {
      <a class="button" href="/report?counter={counter.id}">
        <Icon name={icons.plus}/>"Report a wait"
      </a>
      if is_member { <StartButton counter_id={counter.id}/> }
    }
  </header>
  if counter.is_retired {
    <p class="alert">"This counter has been retired, and takes no new waits."</p>
  }
}
