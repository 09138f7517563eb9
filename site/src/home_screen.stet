// The first screen, which anyone may see: a card for each counter.
import icons { Icon }
import ../../src/counters
import ./layout { Layout }

view Home() at "/" in Layout {
  live listed = await Server.counters.list()

  <h1>"How long is the wait, honestly?"</h1>
  if @listed.is_empty() {
    <div class="empty">
      <Icon name={icons.store}/>
      <h2>"No counters are listed yet"</h2>
      <p>"Once a coordinator lists one, members can report their waits there."</p>
    </div>
  }
  for counter in @listed {
    <article class="card"><h2>{counter.details.name}</h2></article>
  }
}
