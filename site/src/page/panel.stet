// The margin of the page, which has the title and the controls.
import icons { Drawing, Icon }
import ../hand { Tool }
import ../report { Report }
import ./controls
import ./easel { Paints, Pictures }
import ./tally { Tally }

pub view Panel(report: Report?) {
  <aside>
    <header>
      <h1>"Ink by the Cheapest Road"</h1>
      <p>
        "A hundred thousand grains turn one picture into another, by the least total distance that the grooves allow."
      </p>
    </header>
    <Pictures goal={report?.goal else :first}/>
    if controls.easel is none {
      <Playback/>
      <GrooveTools/>
      if report is some(figures) { <Tally report={figures}/> }
    } else {
      <Paints can_undo={report?.can_undo == true}/>
    }
  </aside>
}

view Playback() {
  <section aria-label="Journey">
    <h2>"Journey"</h2>
    <div class="buttons pairs">
      <button aria-pressed={controls.is_paused} on.click={controls.toggle_pause()}>
        <Icon name={icons.pause}/>"Pause"
      </button>
      <button aria-pressed={controls.is_hurried} on.click={controls.toggle_hurry()}>
        <Icon name={icons.fast_forward}/>"Hurry"
      </button>
      <button on.click={controls.ask(:turn_back)}>
        <Icon name={icons.arrow_left_right}/>"Turn back"
      </button>
      <button aria-pressed={controls.shows_prices} on.click={controls.toggle_prices()}>
        <Icon name={icons.mountain}/>"Prices"
      </button>
    </div>
  </section>
}

view GrooveTools() {
  <section aria-label="Grooves">
    <h2>"Grooves"</h2>
    <div class="buttons">
      <ToolButton tool={:knife} icon={icons.scissors} label="Cut"/>
      <ToolButton tool={:graver} icon={icons.spline} label="Draw"/>
      <button on.click={controls.ask(:restore_grooves)}>
        <Icon name={icons.rotate_ccw}/>"Restore"
      </button>
    </div>
  </section>
}

view ToolButton(tool: Tool, icon: Drawing, label: Str) {
  <button aria-pressed={controls.tool == tool} on.click={controls.pick(tool)}>
    <Icon name={icon}/>{label}
  </button>
}
