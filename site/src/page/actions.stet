// Everything that a button or a key can do. One table feeds both, so they can't disagree.
import icons { Drawing, Icon }
import widgets/shortcuts
import ../hand { Tool }
import ../pictures/strip { Place, Rearrangement }
import ./inbox
import ./pointer
import ./settings
import ./shown

pub table Action | label: Str     | icon: Drawing          | keys: Str | tip: Str {
  pause          | "Pause"        | icons.pause            | "p"       | "Hold the ink still. You can go on cutting."
  hurry          | "Hurry"        | icons.fast_forward     | "h"       | "Go three times as fast"
  skip           | "Skip"         | icons.skip_forward     | "k"       | "End this journey now, with its picture whole"
  turn_back      | "Turn back"    | icons.arrow_left_right | "t"       | "Go round the pictures the other way"
  prices         | "Prices"       | icons.mountain         | "m"       | "Show the map that explains the plan"
  cut            | "Cut"          | icons.scissors         | "c"       | "Take grooves away"
  draw           | "Draw"         | icons.spline           | "d"       | "Join two wells by a wide groove"
  restore        | "Restore"      | icons.rotate_ccw       | "r"       | "Put the grooves back as they were"
  erase          | "Erase"        | icons.eraser           | "e"       | "Take paint off the picture"
  undo           | "Undo"         | icons.undo_2           | "mod+z"   | "Take back the last change to this picture"
  clear          | "Clear"        | icons.file             | "x"       | "Start this picture afresh"
  borrow         | "Gallery"      | icons.images           | "g"       | "Take the gallery's next picture"
  add            | "Add"          | icons.plus             | "a"       | "Put a cleared picture after this one"
  duplicate      | "Copy"         | icons.copy_plus        | "o"       | "Put a copy after this picture"
  earlier        | "Earlier"      | icons.chevron_left     | "j"       | "Swap this picture with the one before it"
  later          | "Later"        | icons.chevron_right    | "l"       | "Swap this picture with the one after it"
  remove         | "Remove"       | icons.x                | "v"       | "Take this picture out of the strip"
  put_back       | "Put back"     | icons.archive_restore  | "b"       | "Return the last picture that was removed"
  send           | "Send the ink" | icons.play             | "s"       | "Turn each picture into the next"
}

table rearrangement_for(chosen: Action) -> Rearrangement? {
  :add       => :add
  :duplicate => :duplicate
  :earlier   => :earlier
  :later     => :later
  :remove    => :remove
  :put_back  => :put_back
  else       => none
}

fn Action.is_for_easel(self) -> Bool {
  self is :erase | :undo | :clear | :borrow | :send or rearrangement_for(self) is not none
}

// The keys that work just now.
pub live commands = Action.all
  .filter(one => one.is_for_easel() == shown.is_painting)
  .map(one => shortcuts.Command { id: one, label: one.label, keys: one.keys })

pub fn perform(chosen: Action) {
  match chosen {
    :pause => settings.toggle_pause()
    :hurry => settings.toggle_hurry()
    :skip => inbox.ask(:skip)
    :turn_back => inbox.ask(:turn_back)
    :prices => settings.toggle_prices()
    :cut => pick(:knife)
    :draw => pick(:graver)
    :restore => inbox.ask(:restore_grooves)
    :erase => settings.dip(none)
    :undo => inbox.ask(:paint(:undo))
    :clear => inbox.ask(:paint(:clear))
    :borrow => inbox.ask(:paint(:borrow))
    :add | :duplicate | :earlier | :later | :remove | :put_back => {
      if rearrangement_for(chosen) is some(change) { rearrange(change) }
    }
    :send => send()
  }
}

fn pick(tool: Tool) {
  pointer.end_drag()
  settings.set_groove_tool(tool)
}

pub fn open_easel(place: Place) {
  pointer.end_drag()
  shown.set_open(place)
  inbox.ask(:open_easel(place))
}

fn rearrange(change: Rearrangement) {
  if not shown.strip.allows(change) { return }
  pointer.end_drag()
  inbox.ask(:rearrange(change))
}

fn send() {
  pointer.end_drag()
  shown.set_open(none)
  settings.end_pause()
  inbox.ask(:send)
}

// It's none for an action that isn't a switch.
fn is_on(chosen: Action) -> Bool? {
  match chosen {
    :pause => settings.is_paused
    :hurry => settings.is_hurried
    :prices => settings.shows_prices
    :cut => settings.tool is :knife
    :draw => settings.tool is :graver
    :erase => settings.ink is none
    else => none
  }
}

pub view Button(does: Action, ...button) {
  <button
    aria-pressed={is_on(does)}
    data-tip={does.tip}
    data-tip-keys={does.keys.replace("mod+", "Ctrl+")}
    on.click={perform(does)}
    ...
  >
    <Icon name={does.icon}/>
    {does.label}
  </button>
}

// The six buttons that rearrange the strip.
pub view StripButtons() {
  <div class="buttons arranging">
    for one in Action.all {
      change = rearrangement_for(one) else continue
      <Button does={one} disabled={not shown.strip.allows(change)}/>
    }
  </div>
}
