// What ends a drag before its release, and what doesn't.
import shading { Vec2, vec2 }
import test_tabs { BrowserTab, becomes_true, css, wait }
import ../paper/carving
import ../paper/road
import ../testing/driving {
  begin_drag, drag, on_canvas, on_phone, open_page, open_paused, point_at, redraw,
}
import ../testing/fixtures { after_command, meters_planned, twin_after }
import ../testing/looking { color_on_sheet, colors_along, is_ink, shows_painting }
import ../testing/reading { caption, kept_work, tally }
import ../world { World }

with test_tabs

fn meters_shown(tab: BrowserTab) -> Int {
  wait(200ms)
  tally(tab).meters_to_go
}

test "nothing is cut after a context menu, or drawn after the tab was hidden, until a fresh drag" {
  set_time_limit(15m)
  tab = open_paused()
  uncut = meters_shown(tab)
  point_at(tab, vec2(800, -10))
  tab.pointer_down()
  tab.fire_event(css("#sheet"), "contextmenu")
  point_at(tab, vec2(800, 1010))
  expect meters_shown(tab) == uncut

  // Nor does the knife leave its scratch.
  redraw(tab)
  expect colors_along(tab, road.straight(vec2(800, 900), vec2(800, 1000)))
    .all(color => color.r - color.g < 20)

  tab.pointer_up()
  drag(tab, vec2(800, -10), vec2(800, 1010))
  parted = meters_shown(tab)
  expect caption(tab).starts_with("The cuts have stranded")

  tab.click("Draw")
  point_at(tab, vec2(600, 400))
  tab.pointer_down()
  tab.hide()
  tab.show()
  point_at(tab, vec2(1100, 300))
  tab.pointer_up()
  expect meters_shown(tab) == parted

  drag(tab, vec2(600, 400), vec2(1100, 300))
  expect meters_shown(tab) > parted
}

test "a knife that's held still through a change to full screen cuts only what it was pressed on" {
  set_time_limit(15m)

  // The first of these is bare paper, and the second is within the knife's reach of one groove.
  (at, is_on_groove) = each((vec2(1203, 497), false), (vec2(1200, 500), true))
  tab = open_page(1280, 760)
  tab.click("Pause")
  tab.click("Turn back")
  (x, y) = on_canvas(tab, at)
  tab.point_at(css("#sheet"), x, y)
  tab.pointer_down()
  tab.resize(1920, 1080)
  tab.point_at(css("#sheet"), x + 1.0, y)
  tab.pointer_up()
  expect meters_shown(tab) == 12_993
  var links = twin_after(0.0).work().links
  links.retain(link => (link.a, link.b) != (186, 211))
  expect if is_on_groove { kept_work(tab)?.links == links } else { kept_work(tab) is none }

  drag(tab, vec2(700, -15), vec2(700, 700))
  expect meters_shown(tab) > 12_993
}

test "a finger that rests on a phone while it's turned paints one dot, and no line" {
  set_time_limit(15m)
  tab = open_page(390, 800)
  tab.click("Paint first")
  tab.click("Clear")
  (x, y) = on_phone(tab, vec2(500, 750))
  tab.finger_down(css("#sheet"), x, y)
  tab.resize(800, 390)
  tab.finger_move(css("#sheet"), x + 20.0 - tab.bounding_box(css("#sheet")).x, y)
  tab.finger_up()
  wait(1s)
  expect kept_work(tab) is some(kept) and kept.paintings[0] is some([dot]) and dot.from == dot.to
}

// The keyboard opens a menu on whatever has the focus, which needn't be the sheet.
type Interruption = menu_on_sheet | menu_in_margin | hiding | resizing | resizing_and_back

// Drags from `from` to `until`, and after the interruption goes on to `to` and lets go there.
fn drag_through(tab: BrowserTab, interruption: Interruption, from: Vec2, until: Vec2, to: Vec2) {
  begin_drag(tab, from, until)
  match interruption {
    :menu_on_sheet => tab.fire_event(css("#sheet"), "contextmenu")
    :menu_in_margin => tab.fire_event("Paint first", "contextmenu")
    :hiding => {
      tab.hide()
      tab.show()
    }
    :resizing => tab.resize(1100, 640)
    :resizing_and_back => for height in [640, 600] {
      tab.resize(1100, height)
      wait(100ms)
    }
  }

  point_at(tab, to)
  tab.pointer_up()
  tab.resize(1100, 600)
}

test "any interruption stops any tool, and what it had cut or painted stays" {
  set_time_limit(15m)
  interruption = Interruption.all[each(0..5)]
  tab = open_paused()
  (from, until, to) = (vec2(700, -15), vec2(700, 700), vec2(700, 1015))
  twin = after_command(after_command(twin_after(0.0), :turn_back), :cut(from, until))
  drag_through(tab, interruption, from, until, to)
  expect meters_shown(tab) == meters_planned(twin)

  tab.click("Draw")
  drag_through(tab, interruption, vec2(600, 400), vec2(900, 400), vec2(1100, 300))
  expect meters_shown(tab) == meters_planned(twin)

  tab.click("Paint second")
  tab.click("Clear")
  drag_through(tab, interruption, vec2(790, 400), vec2(790, 700), vec2(790, 900))
  expect shows_painting(tab) and not is_ink(color_on_sheet(tab, vec2(790, 800)))
}

test "a drag also ends if the sheet moves in a window that stays the same" {
  set_time_limit(15m)
  tab = open_page(390, 800)
  tab.lose_gpu(missing_for: 3s)
  tab.reload()
  tab.set_gpu_drawing(false)
  tab.click(each("Cut", "Draw"))
  wait(300ms)

  // The tally comes with the GPU, and takes its room from the canvas.
  before = tab.bounding_box(css("#sheet"))
  upright = World(:portrait, 1)
  bare = List
      .filled_by(100, step => vec2(F32(450 + step), 1200))
      .first_where(
        at => carving.groove_near(upright.traffic.plan.grooves, upright.sheet, at, 12) is none
      )
    else panic("there's bare paper")
  (x, y) = on_phone(tab, bare)
  tab.finger_down(css("#sheet"), x, y)
  expect becomes_true(10s, () => tab.bounding_box(css("#sheet")).height < before.height - 20.0)
  if each(true, false) { tab.finger_move(css("#sheet"), x + 60.0, y) }
  tab.finger_up()
  wait(1s)
  expect kept_work(tab) is none
}

// ## Keys in mid-drag

// Cuts down the sheet, and presses a key partway. Returns how many of its 815 grooves are kept.
fn cut_through_key(tab: BrowserTab, key: Str) -> Int {
  begin_drag(tab, vec2(700, -15), vec2(700, 700))
  expect meters_shown(tab) == 20_405
  tab.press(key)
  point_at(tab, vec2(700, 1015))
  tab.pointer_up()
  wait(1s)
  kept = kept_work(tab) else panic("the cut was saved")
  expect twin_after(0.0).work().links.size == 815
  kept.links.size
}

test "picking another tool ends the cut, and draws nothing" {
  set_time_limit(15m)
  tab = open_paused(1280, 760)
  expect cut_through_key(tab, "d") == 799
  expect meters_shown(tab) == 20_405
}

test "the knife goes on after Restore" {
  set_time_limit(15m)
  tab = open_paused(1280, 760)
  expect cut_through_key(tab, "r") == 807
  expect meters_shown(tab) == 13_333
}

test "the knife goes on after a switch is pressed" {
  set_time_limit(15m)
  tab = open_paused(1280, 760)
  expect cut_through_key(tab, "m") == 791
  expect caption(tab) == "The cuts have stranded 87,195 grains. Draw a groove to free the ink."
}
