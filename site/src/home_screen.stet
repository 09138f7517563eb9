// The first screen, which anyone may see: a card for each counter.
import icons { Icon }
import text_search
import ../../share/visible
import ../../src/account
import ../../src/counters { Details }
import ../../src/curves { Picture }
import ./chart { Chart, CurveLine }
import ./layout { Layout }
import ./picture { has_no_reports }
import ./plot { Axis, longest_wait }
import ./summary { Summaries }
import ./wording

view Home(edit search: Text = "") at "/" in Layout {
  live pictures = await Server.curves.overview()
  live me = await Server.account.me()
  live found = @pictures.filter(picture => is_match(picture.counter.details, @search))
  live in_use = @found.filter(picture => not picture.counter.is_retired).sorted_by(has_no_reports)
  live retired = @found.filter(picture => picture.counter.is_retired)

  <header>
    <hgroup>
      <h1>"How long is the wait, honestly?"</h1>
      <p>"Each curve is the share of people still waiting, and counts those who gave up."</p>
    </hgroup>
    if not @pictures.is_empty() {
      <div class="search">
        <input
          type="search"
          aria-label="Find a counter"
          placeholder="Find a counter"
          value={edit @search}
        />
      </div>
    }
  </header>
  if @pictures.is_empty() {
    <NoCounters may_list={@me?.is_coordinator == true}/>
  } else if @found.is_empty() {
    <p class="empty">"No counter matches “{@search}”."</p>
  }
  <div class="counters">
    for picture in @in_use key picture.counter.id {
      <CounterCard picture={picture}/>
    }
  </div>
  if not @retired.is_empty() {
    <p class="row muted retired">
      "Retired:"
      for picture in @retired key picture.counter.id {
        <a href="/counters/{picture.counter.id}">{picture.counter.details.name}</a>
      }
    </p>
  }
}

fn is_match(details: Details, search: Str) -> Bool {
  text_search.contains(visible.text("{details.name} {details.address}"), visible.text(search))
}

view NoCounters(may_list: Bool) {
  <div class="empty">
    <Icon name={icons.store}/>
    <h2>"No counters are listed yet"</h2>
    <p>"Once a coordinator lists one, members can report their waits there."</p>
    if may_list {
      <a class="button primary" href="/manage">"List the first counter"</a>
    }
  </div>
}

view CounterCard(picture: Picture) {
  live details = picture.counter.details
  live axis = Axis.up_to(max(longest_wait(picture.morning), longest_wait(picture.afternoon)))

  <article class="card">
    <hgroup>
      <h2><a href="/counters/{picture.counter.id}">{@details.name}</a></h2>
      <p>{@details.address}</p>
    </hgroup>
    <div class="stack summaries"><Summaries picture={picture}/></div>
    if has_no_reports(picture) {
      <p class="empty">"Been here? Yours would be the first report."</p>
    } else {
      <Chart
        label={wording.chart_label(picture.morning, picture.afternoon)}
        axis={@axis}
        is_small={true}
      >
        <CurveLine curve={picture.morning} part={:morning} axis={@axis}/>
        <CurveLine curve={picture.afternoon} part={:afternoon} axis={@axis}/>
      </Chart>
    }
  </article>
}
