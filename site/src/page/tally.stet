// Where the grains are, and how far they have to go.
import ../report { Report }
import ../rules/traffic { Census }

pub view Tally(report: Report) {
  census = report.census

  <section class="tally" aria-label="Grains">
    <h2>"Grains"</h2>
    <div class="bar" aria-hidden="true">
      <span class="waiting" style.flex-grow="{census.waiting}"></span>
      <span class="queuing" style.flex-grow="{census.queuing}"></span>
      <span class="traveling" style.flex-grow="{census.traveling}"></span>
      <span class="settled" style.flex-grow="{census.settled}"></span>
    </div>
    <dl>
      <dt class="waiting">"Waiting"</dt><dd>{census.waiting.with_commas()}</dd>
      <dt class="queuing">"Queuing"</dt><dd>{census.queuing.with_commas()}</dd>
      <dt class="traveling">"On the road"</dt><dd>{census.traveling.with_commas()}</dd>
      <dt class="settled">"Settled"</dt><dd>{census.settled.with_commas()}</dd>
      <dt>"In all"</dt><dd>{total_of(census).with_commas()}</dd>
      <dt>"Still to travel"</dt><dd>"{report.meters_to_go.with_commas()} m"</dd>
    </dl>
  </section>
}

fn total_of(census: Census) -> Int {
  census.waiting + census.queuing + census.traveling + census.settled
}
