// Explains the curves with a made-up line, which goes through the same code as the real ones.
import ../../share/day_part { DayPart }
import ../../share/kaplan_meier { estimate }
import ../../share/tally { Observation, Outcome }
import ./chart { Chart, CurveLine, Legend }
import ./layout { Layout }
import ./plot { Axis }
import ./wording

const example: List<Observation> = [
  Observation { minutes: 2, outcome: :served },
  Observation { minutes: 5, outcome: :served },
  Observation { minutes: 8, outcome: :gave_up },
  Observation { minutes: 11, outcome: :gave_up },
  Observation { minutes: 14, outcome: :served },
  Observation { minutes: 19, outcome: :served },
]

view MethodScreen() at "/how-it-works" in Layout {
  <title>"How it works"</title>
  <header>
    <hgroup>
      <h1>"Giving up still counts"</h1>
      <p>"Ask only the people who were served, and a slow line looks quick."</p>
    </hgroup>
  </header>
  <Example/>
  <AboutTheCurves/>
  <AboutRangesVerdictsAndTimers/>
}

view AboutTheCurves() {
  <div class="columns">
    <section>
      <h2>"The curve"</h2>
      <p>
        "It shows the share of people who would still be waiting after each minute, if nobody walked away. "
        "Someone who gave up counts as having waited at least that long, and never as served. "
        "This is the Kaplan-Meier method."
      </p>
    </section>
    <section>
      <h2>"The typical wait"</h2>
      <p>
        "It's the first minute at which the curve falls to half. "
        "If so many people gave up that the curve never gets there, we don't state one."
      </p>
    </section>
    <section>
      <h2>"What it can't know"</h2>
      <p>
        "It assumes that those who gave up would have been served as soon as those who stayed. "
        "If people leave because they can see that the line is long, real waits are longer."
      </p>
    </section>
    <section>
      <h2>"What others see"</h2>
      <p>
        "They see how long a wait was, how it ended, and whether it was in a morning or an afternoon. "
        "Someone who keeps watching a curve can also tell when a wait was added, and work out its day. "
        "Nobody else is shown that it was yours, not even a coordinator."
      </p>
    </section>
  </div>
}

view AboutRangesVerdictsAndTimers() {
  <div class="columns">
    <section>
      <h2>"How sure is it?"</h2>
      <p>
        "A few reports can be lucky or unlucky, so a curve with five or more gets a likely range. "
        "The range is for the typical wait, not for one person's, which can be much shorter or longer. "
        "It tends to narrow as reports come in, and about one range in twenty can miss."
      </p>
      <p>
        "“Or more” means that the reports can't say how high the typical wait might be. "
        "“Too few to rely on” means that there are fewer than five waits, "
        "or that a typical wait rests on fewer than five who were served."
      </p>
    </section>
    <section>
      <h2>"When should I go?"</h2>
      <p>
        "We compare mornings with afternoons once each has five waits. "
        "One is called quicker only if it's ahead by more than luck would explain, by the log-rank test. "
        "Its curve also has to fall to half while the other is still above half."
      </p>
      <p>
        "“No clear difference” doesn't mean that they're the same, only that the reports can't settle it."
      </p>
    </section>
    <section>
      <h2>"How much longer?"</h2>
      <p>
        "While your timer runs, we look at everyone who has waited at least as long at that counter, "
        "and who joined in the same part of the day. "
        "You're told how many more minutes it takes their curve to fall by half, "
        "so it can go up as well as down."
      </p>
      <p>
        "We don't say if fewer than five have waited that long, "
        "or if so many gave up that the curve never falls that far."
      </p>
    </section>
  </div>
}

view Example() {
  var waits = example
  live curve = estimate(@waits)
  live axis = Axis.up_to(20)

  <div class="card columns" style.column-gap="2.5rem">
    <div class="stack">
      <h2>"Try it: six people in a line"</h2>
      for i, wait in @waits key i {
        <div class="row">
          "After {wait.minutes} min"
          <div class="segmented end">
            for outcome in Outcome.all key outcome {
              <button
                aria-label="{wording.outcome(outcome)} after {wait.minutes} min"
                aria-pressed={outcome == wait.outcome}
                on.click={@waits[i].outcome = outcome}
              >
                {wording.outcome(outcome)}
              </button>
            }
          </div>
        </div>
      }
      <p class="alert primary conclusion" role="status">{conclusion(@waits)}</p>
    </div>
    <div class="stack wide">
      <h2>"Share of people still waiting"</h2>
      <Legend parts={List<DayPart>()}/>
      <Chart label="The share of the six who are still waiting after each minute" axis={@axis}>
        <CurveLine curve={@curve} part={:morning} axis={@axis}/>
      </Chart>
    </div>
  </div>
}

fn conclusion(waits: [Observation]) -> Text {
  typical =
    estimate(waits).typical else return "The curve never falls to half, so there's no typical wait."

  only_served = estimate(waits.filter(wait => wait.outcome is :served))
  if only_served.typical is some(flattering) and flattering != typical {
    return "The typical wait is {typical} min. Without those who gave up, it would seem to be {flattering}."
  }

  "The typical wait is {typical} min."
}
