// The margin of the page, which has the title and the controls.
import ./actions { Button }
import ./easel { Paints, Pictures }
import ./shown
import ./tally { Tally }

pub view Panel() {
  <aside>
    <header>
      <h1>"Ink by the Cheapest Road"</h1>
      <p>
        "A hundred thousand grains turn one picture into another, by the least total distance that the grooves allow."
      </p>
    </header>
    <Pictures/>
    if not shown.is_painting {
      <JourneyButtons/>
      if shown.report is some(figures) { <Tally report={figures}/> }
    } else {
      <Paints/>
    }
  </aside>
}

view JourneyButtons() {
  <section aria-label="Grooves">
    <h2>"Grooves"</h2>
    <div class="buttons"><Button does={:cut}/><Button does={:draw}/><Button does={:restore}/></div>
  </section>
  <section aria-label="Journey">
    <h2>"Journey"</h2>
    <div class="buttons journey">
      <Button does={:pause}/>
      <Button does={:hurry}/>
      <Button does={:skip}/>
      <Button does={:turn_back}/>
      <Button does={:prices}/>
    </div>
  </section>
}
