// The two small pictures in the margin, and the controls for painting them.
import browser
import icons { Icon }
import ../pictures/picture { Ink }
import ../pictures/strip { Place, most_pictures, ordinals }
import ./actions { Button }
import ./controls

// Where each place's picture is to be drawn.
pub var thumbnails: List<HTMLCanvasElement?> = List.filled(most_pictures, none)

pub view Pictures(bound_for: Place) {
  <section class="pictures" aria-label="Pictures">
    <Thumbnail place={0}/>
    <Icon name={if bound_for == 0 { icons.arrow_left } else { icons.arrow_right }}/>
    <Thumbnail place={1}/>
  </section>
}

view Thumbnail(place: Place) {
  <button
    class="plain"
    aria-pressed={controls.easel == place}
    on.click={controls.open_easel(place)}
  >
    <canvas
      id="picture-{ordinals[place]}"
      class={controls.format.name}
      aria-hidden="true"
      on.mount={@thumbnails[place] = element}
    ></canvas>
    <span><Icon name={icons.paintbrush}/>"Paint {ordinals[place]}"</span>
  </button>
}

pub view Paints(can_undo: Bool) {
  <section aria-label="Brush">
    <h2>"Brush"</h2>
    <div class="buttons">
      for ink in Ink.all {
        <button
          class="plain swatch"
          aria-label={ink.label}
          aria-pressed={controls.ink == ink}
          style.background-color={ink.css}
          on.click={controls.dip(ink)}
        ></button>
      }
      <Button does={:erase}/>
    </div>
    <div class="sliders">
      <label>
        "Size"
        <input
          type="range"
          min="3"
          max="70"
          value={controls.brush_size}
          on.input={controls.set_brush_size(value)}
        />
      </label>
      <label>
        "Tone"
        <input
          type="range"
          min="1"
          max="10"
          value={controls.tone}
          on.input={controls.set_tone(value)}
        />
      </label>
    </div>
    <div class="buttons">
      <Button does={:undo} disabled={not can_undo}/>
      <Button does={:clear}/>
      <Button does={:borrow}/>
    </div>
    <Button does={:send} class="primary"/>
  </section>
}
