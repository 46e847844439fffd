// The strip of small pictures in the margin, and the controls for painting them.
import browser
import icons { Icon }
import ../pictures/picture { Ink }
import ../pictures/strip { Place, most_pictures, ordinals }
import ./actions { Button, StripButtons }
import ./settings
import ./shown

// Where each place's picture is to be drawn.
pub var thumbnails: List<HTMLCanvasElement?> = List.filled(most_pictures, none)

pub view Pictures() {
  strip = shown.strip
  is_forward = strip.direction is :forward

  <section class="pictures" aria-label="Pictures">
    <ol>
      for place in 0..strip.length {
        <li>
          if place > 0 {
            <Icon name={if is_forward { icons.arrow_right } else { icons.arrow_left }}/>
          }
          <Thumbnail place={place}/>
        </li>
      }
    </ol>
    <p class="sr-only">
      "The ink goes {strip.direction.name}, and is bound for the {ordinals[strip.bound_for]} picture."
    </p>
    if shown.is_painting { <StripButtons/> }
  </section>
}

view Thumbnail(place: Place) {
  name = "Paint {ordinals[place]}"
  has_drop = shown.strip.bound_for == place

  <button
    class="plain"
    aria-label={name}
    aria-pressed={shown.strip.open == place}
    aria-current={has_drop}
    data-tip={if has_drop { "{name}. The ink is bound for this one." } else { name }}
    on.click={actions.open_easel(place)}
  >
    <span class="frame {shown.format.name}">
      <canvas
        id="picture-{ordinals[place]}"
        class={shown.format.name}
        aria-hidden="true"
        on.mount={@thumbnails[place] = element}
      ></canvas>
      if has_drop { <Icon name={icons.droplet}/> }
    </span>
    <span class="name"><Icon name={icons.paintbrush}/>{name}</span>
  </button>
}

pub view Paints() {
  <section aria-label="Brush">
    <h2>"Brush"</h2>
    <div class="buttons">
      for ink in Ink.all {
        <button
          class="plain swatch"
          aria-label={ink.label}
          aria-pressed={settings.ink == ink}
          style.background-color={ink.css}
          on.click={settings.dip(ink)}
        ></button>
      }
      <Button does={:erase}/>
    </div>
    <div class="sliders">
      <label>
        "Size"
        <input
          type="range"
          min="3"
          max="70"
          value={settings.brush_size}
          on.input={settings.set_brush_size(value)}
        />
      </label>
      <label>
        "Tone"
        <input
          type="range"
          min="1"
          max="10"
          value={settings.tone}
          on.input={settings.set_tone(value)}
        />
      </label>
    </div>
    <div class="buttons">
      <Button does={:undo}/>
      <Button does={:clear}/>
      <Button does={:borrow}/>
    </div>
    <Button does={:send} class="primary"/>
  </section>
}
