// Everything that a button or a key can do. One table feeds both, so they can't disagree.
import icons { Drawing, Icon }
import widgets/shortcuts
import ../hand { Tool }
import ../pictures/strip { Place, Rearrangement }
import ../world { Command }
import ./inbox
import ./pointer
import ./settings
import ./shown

type Effect =
  | toggle_pause
  | toggle_hurry
  | toggle_prices
  | pick(Tool)
  | pick_eraser
  | ask(Command)
  | rearrange(Rearrangement)
  | send

pub table Action | effect: Effect         | label: Str     | icon: Drawing          | keys: Str | tip: Str {
  pause          | :toggle_pause          | "Pause"        | icons.pause            | "p"       | "Hold the ink still. You can go on cutting."
  hurry          | :toggle_hurry          | "Hurry"        | icons.fast_forward     | "h"       | "Go three times as fast"
  skip           | :ask(:skip)            | "Skip"         | icons.skip_forward     | "k"       | "End this journey now, with its picture whole"
  turn_back      | :ask(:turn_back)       | "Turn back"    | icons.arrow_left_right | "t"       | "Go round the pictures the other way"
  prices         | :toggle_prices         | "Prices"       | icons.mountain         | "m"       | "Show the map that explains the plan"
  cut            | :pick(:knife)          | "Cut"          | icons.scissors         | "c"       | "Take grooves away"
  draw           | :pick(:graver)         | "Draw"         | icons.spline           | "d"       | "Join two wells by a wide groove"
  restore        | :ask(:restore_grooves) | "Restore"      | icons.rotate_ccw       | "r"       | "Put the grooves back as they were"
  erase          | :pick_eraser           | "Erase"        | icons.eraser           | "e"       | "Take paint off the picture"
  undo           | :ask(:paint(:undo))    | "Undo"         | icons.undo_2           | "mod+z"   | "Take back the last change to this picture"
  clear          | :ask(:paint(:clear))   | "Clear"        | icons.file             | "x"       | "Start this picture afresh"
  borrow         | :ask(:paint(:borrow))  | "Gallery"      | icons.images           | "g"       | "Take the gallery's next picture"
  add            | :rearrange(:add)       | "Add"          | icons.plus             | "a"       | "Put a cleared picture after this one"
  duplicate      | :rearrange(:duplicate) | "Copy"         | icons.copy_plus        | "o"       | "Put a copy after this picture"
  earlier        | :rearrange(:earlier)   | "Earlier"      | icons.chevron_left     | "j"       | "Swap this picture with the one before it"
  later          | :rearrange(:later)     | "Later"        | icons.chevron_right    | "l"       | "Swap this picture with the one after it"
  remove         | :rearrange(:remove)    | "Remove"       | icons.x                | "v"       | "Take this picture out of the strip"
  put_back       | :rearrange(:put_back)  | "Put back"     | icons.archive_restore  | "b"       | "Return the last picture that was removed"
  send           | :send                  | "Send the ink" | icons.play             | "s"       | "Turn each picture into the next"
}

fn Action.is_for_easel(self) -> Bool {
  @effect is :pick_eraser | :ask(:paint(_)) | :rearrange(_) | :send
}

// The keys that work just now.
pub live commands = Action.all
  .filter(one => one.is_for_easel() == shown.is_painting)
  .map(one => shortcuts.Command { id: one, label: one.label, keys: one.keys })

// It's none for an action that isn't a switch.
fn is_on(chosen: Action) -> Bool? {
  match chosen.effect {
    :toggle_pause => settings.is_paused
    :toggle_hurry => settings.is_hurried
    :toggle_prices => settings.shows_prices
    :pick(tool) => settings.tool == tool
    :pick_eraser => settings.ink is none
    else => none
  }
}

fn is_disabled(chosen: Action) -> Bool {
  match chosen.effect {
    :ask(:skip) => not shown.can_skip
    :ask(:paint(:undo)) => not shown.can_undo
    :rearrange(change) => not shown.strip.allows(change)
    else => false
  }
}

// ## Doing them

// A key gets here even if its button is disabled. The world ignores what it can't do, and knows
// that better than the page, which may be behind it.
pub fn perform(chosen: Action) {
  match chosen.effect {
    :toggle_pause => settings.toggle_pause()
    :toggle_hurry => settings.toggle_hurry()
    :toggle_prices => settings.toggle_prices()
    :pick(tool) => {
      pointer.end_drag()
      settings.set_groove_tool(tool)
    }
    :pick_eraser => settings.dip(none)
    :ask(command) => inbox.ask(command)
    :rearrange(change) => {
      // This one asks first, since a key that does nothing mustn't end a stroke.
      if is_disabled(chosen) { return }
      pointer.end_drag()
      inbox.ask(:rearrange(change))
    }
    :send => {
      pointer.end_drag()
      shown.set_open(none)
      settings.end_pause()
      inbox.ask(:send)
    }
  }
}

// A press on a thumbnail does this.
pub fn open_easel(place: Place) {
  pointer.end_drag()
  shown.set_open(place)
  inbox.ask(:open_easel(place))
}

// ## Their buttons

pub view Button(does: Action, ...button) {
  <button
    aria-pressed={is_on(does)}
    disabled={is_disabled(does)}
    data-tip={does.tip}
    data-tip-keys={does.keys.replace("mod+", "Ctrl+")}
    on.click={perform(does)}
    ...
  >
    <Icon name={does.icon}/>
    {does.label}
  </button>
}

// The six buttons that rearrange the strip.
pub view StripButtons() {
  <div class="buttons arranging">
    for one in Action.all {
      if one.effect is :rearrange(_) { <Button does={one}/> }
    }
  </div>
}
