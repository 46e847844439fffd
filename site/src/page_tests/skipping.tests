// Skip, as a person uses it. The world's own tests have the exact rests and the wash's fading.
import shading { vec2 }
import test_tabs { BrowserTab, wait }
import ../testing/driving { begin_drag, drag, open_page, open_strip, open_three_dots, redraw }
import ../testing/fixtures {
  boat_hull, busiest_road, dot_a, dot_b, koi_patch, on_a, on_b, plum_trunk, three_dots_after,
  work_with,
}
import ../testing/looking {
  color_on_sheet, colors_along, is_black, is_indigo, is_ink, is_paper, is_red, is_rust, is_wash,
  lightness, thumbnails_of,
}
import ../testing/reading { at_rest, caption, kept_work, spoken_tour, tally, thumbnail_with_drop }

with test_tabs

fn is_resting(tab: BrowserTab) -> Bool { tally(tab) == at_rest and tab.is_disabled("Skip") }

// The ink is still there shortly before this time is up, and has left shortly after.
fn expect_to_leave_in(tab: BrowserTab, time: Duration) {
  wait(time - 200ms)
  expect is_resting(tab)
  wait(400ms)
  expect tally(tab).settled != 100_000 and not tab.is_disabled("Skip")
}

fn ten_seconds_after_send() -> BrowserTab {
  tab = open_three_dots()
  tab.click("Paint first")
  tab.click("Send the ink")
  wait(10s)
  tab
}

fn look_after_a_second(tab: BrowserTab) {
  wait(900ms)
  redraw(tab)
}

test "on a first visit, Skip brings the plum tree and K the sailboat, and nothing is saved" {
  set_time_limit(15m)
  tab = open_page()
  wait(6s)
  expect tab.attribute("Skip", "data-tip") is not none
    and tab.attribute("Skip", "data-tip-keys") == "k"

  tab.click("Skip")
  look_after_a_second(tab)
  expect is_resting(tab) and thumbnail_with_drop(tab) == "Paint first"
  expect is_black(color_on_sheet(tab, plum_trunk)) and not is_ink(color_on_sheet(tab, koi_patch))
  expect_to_leave_in(tab, 4s)

  // Skip still has the focus, and was disabled for a while.
  wait(800ms)
  tab.press("k")
  look_after_a_second(tab)
  expect is_resting(tab) and thumbnail_with_drop(tab) == "Paint second"
  expect is_black(color_on_sheet(tab, boat_hull)) and not is_ink(color_on_sheet(tab, plum_trunk))
  expect kept_work(tab) is none
}

test "a second after Skip the picture has its colors and the roads are bare, even while paused" {
  set_time_limit(15m)
  twin = three_dots_after(10.0)
  (behind, ahead) = (busiest_road(twin, 420, 520), busiest_road(twin, 1000, 1080))
  trail = twin.stains.trails.values().max_by(one => one.grains.to_int_clamped())
    else panic("the ink has left trails")
  near_a = twin.sheet.road(trail.a, trail.b).point(0.5, 9)

  tab = ten_seconds_after_send()
  is_paused = each(false, true)
  if is_paused { tab.click("Pause") }
  redraw(tab)
  expect colors_along(tab, behind).any(is_indigo)
  expect colors_along(tab, ahead).any(color => lightness(color) < 170)

  tab.click("Skip")
  look_after_a_second(tab)
  expect is_red(color_on_sheet(tab, on_b)) and not is_ink(color_on_sheet(tab, on_a))
  expect not colors_along(tab, behind).any(is_ink) and is_wash(color_on_sheet(tab, near_a))
  expect colors_along(tab, ahead).all(color => lightness(color) > 205)
  expect thumbnails_of(tab) == ["A", "B", "C"] and thumbnail_with_drop(tab) == "Paint third"
  expect tab.attribute("Pause", "aria-pressed") == "{is_paused}"

  if is_paused {
    wait(1m)
    tab.click("Pause")
  }

  expect_to_leave_in(tab, if is_paused { 5s } else { 4s })
  expect thumbnail_with_drop(tab) == "Paint third"
}

test "K ends one journey however often it's pressed, and does nothing at rest or on the easel" {
  set_time_limit(15m)
  tab = open_three_dots()
  tab.click("Paint first")
  tab.click("Send the ink")
  wait(1s)
  tab.press("k")
  expect_to_leave_in(tab, 1s)
  expect thumbnail_with_drop(tab) == "Paint second"

  wait(7800ms)
  for _ in 0..2 { tab.press("k") }
  wait(3s)
  tab.press("k")
  expect_to_leave_in(tab, 2s)
  expect thumbnail_with_drop(tab) == "Paint third"

  tab.click("Paint first")
  tab.press("k")
  look_after_a_second(tab)
  expect tab.is_visible("Send the ink") and not tab.is_visible("Skip")
  expect is_indigo(color_on_sheet(tab, on_a))
}

test "a key that's held through the rest doesn't skip the next journey" {
  set_time_limit(15m)
  tab = open_page()
  wait(3s)
  tab.focus("Skip")
  key = each("k", "enter")
  tab.key_down(key)
  for _ in 0..60 {
    wait(100ms)
    tab.key_repeat(key)
  }

  tab.key_up(key)
  wait(100ms)
  expect thumbnail_with_drop(tab) == "Paint first" and not tab.is_disabled("Skip")
}

test "Skip after Turn back keeps the tour backward, and leaves the switches and the map as they were" {
  set_time_limit(15m)
  tab = ten_seconds_after_send()
  switches = ["Pause", "Hurry", "Prices", "Draw"]
  for button in switches[..] + ["Turn back"] { tab.click(button) }
  wait(2s)
  redraw(tab)
  far_corner = vec2(1440, 940)
  on_map = color_on_sheet(tab, far_corner)
  expect not is_paper(on_map)

  tab.click("Skip")
  look_after_a_second(tab)
  expect is_resting(tab) and is_indigo(color_on_sheet(tab, on_a))
  expect spoken_tour(tab) == "The ink goes backward, and is bound for the third picture."
  expect switches.all(button => tab.attribute(button, "aria-pressed") == "true")
  expect color_on_sheet(tab, far_corner) == on_map

  tab.click("Pause")
  expect_to_leave_in(tab, 5s / 3)
}

test "a cut and its marks outlast Skip" {
  set_time_limit(15m)
  (from, to) = (vec2(750, -10), vec2(750, 600))
  twin = three_dots_after(0.0)
  middles = twin.traffic.plan.grooves
    .map(groove => twin.sheet.road(groove.a, groove.b))
    .filter(line => line.is_crossed_by(from, to))
    .map(line => line.point(0.5))

  tab = ten_seconds_after_send()
  drag(tab, from, to)
  wait(1s)
  tab.click("Skip")
  look_after_a_second(tab)
  expect is_resting(tab) and is_red(color_on_sheet(tab, on_b))
  expect middles.size > 5 and middles.all(at => is_rust(color_on_sheet(tab, at)))

  tab.click("Pause")
  tab.click("Turn back")
  wait(200ms)
  expect tally(tab).meters_to_go == 24_314
}

test "Skip spreads the ink over a cleared picture, and changes nothing that's kept" {
  set_time_limit(15m)
  tab = open_page(1280, 760)
  for button in ["Paint second", "Clear", "Send the ink"] { tab.click(button) }
  wait(3s)
  tab.click("Skip")
  wait(1s)
  expect is_resting(tab) and kept_work(tab) == work_with([none, some([])])
}

// ## Stranded ink

fn expect_k_to_do_nothing(tab: BrowserTab, bound_for: Str = "second") {
  tab.press("k")
  wait(200ms)
  expect tab.is_disabled("Skip")
    and tally(tab).settled != 100_000
    and thumbnail_with_drop(tab) == "Paint {bound_for}"
}

test "Skip is disabled and K does nothing from the instant that ink is stranded, until it's freed" {
  set_time_limit(15m)
  tab = open_page()
  wait(6s)
  expect not tab.is_disabled("Skip")
  begin_drag(tab, vec2(800, -10), vec2(800, 1010))
  expect_k_to_do_nothing(tab)
  tab.pointer_up()
  expect caption(tab).starts_with("The cuts have stranded 6")

  tab.click("Pause")
  expect_k_to_do_nothing(tab)
  tab.click("Pause")
  tab.click("Hurry")
  wait(40s)  // That's two minutes of the journey.
  expect_k_to_do_nothing(tab)
  tab.click("Hurry")

  tab.click("Draw")
  drag(tab, vec2(600, 400), vec2(1100, 300))
  tab.click("Skip")
  look_after_a_second(tab)
  expect is_resting(tab) and is_black(color_on_sheet(tab, plum_trunk))
}

test "Skip keeps up with Cut, Restore and Turn back, while the ink is paused or there's no GPU" {
  set_time_limit(15m)
  tab = open_page()
  wait(300ms)
  if each(true, false) { tab.click("Pause") } else { tab.lose_gpu(missing_for: 1m) }

  // The ink sets out but never moves, so all of it can get back to the koi.
  tab.click("Turn back")
  for remedy in ["Restore", "Turn back"] {
    begin_drag(tab, vec2(800, -10), vec2(800, 1010))
    tab.pointer_up()
    wait(200ms)
    expect tab.is_disabled("Skip")
    tab.click(remedy)
    wait(200ms)
    expect not tab.is_disabled("Skip")
  }
}

test "a web that's in two parts can still be skipped, if no ink is stranded" {
  set_time_limit(15m)
  tab = open_strip([some(dot_a), some(dot_b)])
  wait(9s)
  drag(tab, vec2(-10, 800), vec2(1510, 800))
  tab.click("Skip")
  look_after_a_second(tab)
  expect is_resting(tab) and is_red(color_on_sheet(tab, on_b))
}

test "a cut strands nothing while the ink rests, but stops Skip once it sets out, until Restore" {
  set_time_limit(15m)
  tab = open_page(1280, 760)
  wait(6s)
  tab.click("Skip")
  drag(tab, vec2(800, -10), vec2(800, 1010))
  wait(200ms)
  expect is_resting(tab) and not caption(tab).contains("stranded")

  wait(6s)
  expect caption(tab) == "The cuts have stranded 80,013 grains. Draw a groove to free the ink."
  expect_k_to_do_nothing(tab, bound_for: "first")

  tab.click("Restore")
  wait(200ms)
  expect not tab.is_disabled("Skip")
  tab.click("Skip")
  wait(200ms)
  expect is_resting(tab)
}
