// The thumbnails, and the six buttons that rearrange them.
import shading { Vec2, vec2 }
import test_tabs { BrowserTab, becomes_true, css, wait }
import ../pictures/album { Paintings }
import ../pictures/picture { Dab }
import ../pictures/strip { ordinals }
import ../testing/driving {
  drag, open_page, open_strip, open_three_dots, point_at, redraw, reload, while_drawing,
}
import ../testing/fixtures { dot_a, dot_b, dot_c, koi_patch, on_b, on_c, on_d, plum_trunk }
import ../testing/looking {
  color_on_sheet, is_black, is_in_view, is_ink, is_red, landmarks, lightness, thumbnails_of,
}
import ../testing/reading { kept_work, spoken_tour, tally, thumbnail_with_drop }

with test_tabs

test "each kept picture has a thumbnail, and the drop runs ahead of the ink in the tour's direction" {
  set_time_limit(15m)
  tab = open_three_dots()
  expect thumbnails_of(tab) == ["A", "B", "C"] and thumbnail_with_drop(tab) == "Paint second"
  expect spoken_tour(tab) == "The ink goes forward, and is bound for the second picture."

  tab.click("Turn back")
  wait(200ms)
  expect thumbnail_with_drop(tab) == "Paint third" and tally(tab).settled == 0
  expect spoken_tour(tab) == "The ink goes backward, and is bound for the third picture."

  tab.click("Hurry")
  expect becomes_true(60s, () => thumbnail_with_drop(tab) != "Paint third")
  expect thumbnail_with_drop(tab) == "Paint second" and tally(tab).settled == 100_000

  tab.click("Paint third")
  tab.click("Send the ink")
  expect spoken_tour(tab) == "The ink goes forward, and is bound for the second picture."
}

// How light the sheet is where each dot would be.
fn lightnesses(tab: BrowserTab) -> List<Int> {
  wait(2s)
  redraw(tab)
  landmarks.map(((_, at)) => lightness(color_on_sheet(tab, at)))
}

test "on the easel, just the picture before the open one shows faintly, and the last is before the first" {
  set_time_limit(15m)
  tab = open_strip([some([]), some(dot_a), some(dot_b), some(dot_c)])
  var seen = List<List<Int>>()
  for ordinal in ordinals[..4] {
    tab.click("Paint {ordinal}")
    seen.push(lightnesses(tab))
  }

  // Each dot is bare paper where the picture after next, or the one before, is open.
  bare = [seen[3][0], seen[0][1], seen[1][2]]
  expect seen[0][0] == bare[0] and seen[1][1] == bare[1] and seen[2][2] == bare[2]
  for dot, open in [2, 3, 0] { expect 3 <= bare[dot] - seen[open][dot] <= 12 }
}

// ## The six buttons

const six_buttons: List<Text> = ["Add", "Copy", "Earlier", "Later", "Remove", "Put back"]

fn disabled(tab: BrowserTab) -> List<Text> { six_buttons.filter(button => tab.is_disabled(button)) }

fn opened(tab: BrowserTab) -> Text { tab.name_of(css(".pictures li [aria-pressed=true]")) }

fn press_its_key(tab: BrowserTab, button: Str) {
  tab.press(tab.attribute(button, "data-tip-keys") else panic("it has a key"))
}

fn strip_after_a_second(tab: BrowserTab) -> Paintings {
  wait(1s)
  kept_work(tab)?.paintings else panic("the work was saved")
}

fn paint_stroke(tab: BrowserTab) {
  tab.type("Size", "60")
  while_drawing(tab, () => drag(tab, vec2(650, 450), vec2(850, 450)))
}

fn click_drawing(tab: BrowserTab, button: Str) { while_drawing(tab, () => tab.click(button)) }

test "three pictures that are painted in turn are toured in turn" {
  set_time_limit(15m)
  tab = open_page()
  steps = [("Paint first", "Indigo"), ("Paint second", "Vermilion"), ("Add", "Moss")]
  for place, (button, ink) in steps {
    tab.click(button)
    if place < 2 { tab.click("Clear") }
    tab.click(ink)
    tab.type("Size", "60")
    while_drawing(tab, () => drag(tab, landmarks[place].1, landmarks[place].1))
  }

  expect thumbnails_of(tab) == ["A", "B", "C"] and opened(tab) == "Paint third"
  tab.click("Send the ink")
  tab.click("Hurry")
  for (heading_for, next) in [("second", "third"), ("third", "first"), ("first", "second")] {
    expect becomes_true(3s, () => tally(tab).settled != 100_000)
    expect thumbnail_with_drop(tab) == "Paint {heading_for}"
    expect becomes_true(60s, () => tally(tab).settled == 100_000)
    expect thumbnail_with_drop(tab) == "Paint {next}"
  }
}

test "a picture moves with its wet paint and its Undo, and the order is kept" {
  set_time_limit(15m)
  tab = open_three_dots()
  tab.click("Paint first")
  expect disabled(tab) == ["Earlier", "Put back"]

  paint_stroke(tab)
  while_drawing(tab, () => {
    tab.click("Later")
    wait(100ms)

    // It's B that is in the first place now, and that was never wet.
    expect lightness(color_on_sheet(tab, on_b)) > 210
  })

  expect thumbnails_of(tab) == ["B", "A+", "C"] and opened(tab) == "Paint second"
  click_drawing(tab, "Later")
  expect thumbnails_of(tab) == ["B", "C", "A+"] and disabled(tab) == ["Later", "Put back"]
  click_drawing(tab, "Undo")
  expect thumbnails_of(tab) == ["B", "C", "A"]

  reload(tab)
  expect thumbnails_of(tab) == ["B", "C", "A"] and tally(tab).settled == 100_000
  expect is_red(color_on_sheet(tab, on_b))
}

test "a removed picture is put back once, in its numbered place and with its Undo, until a reload" {
  set_time_limit(15m)
  tab = open_three_dots()
  tab.click("Paint second")
  paint_stroke(tab)
  click_drawing(tab, "Remove")
  expect thumbnails_of(tab) == ["A", "C"] and opened(tab) == "Paint second"
  expect disabled(tab) == ["Later", "Remove"]

  tab.click("Earlier")
  tab.click("Send the ink")
  wait(5s)
  expect tally(tab).settled != 100_000
  tab.click("Paint first")
  click_drawing(tab, "Put back")
  expect thumbnails_of(tab) == ["C", "B+", "A"] and opened(tab) == "Paint second"
  expect disabled(tab) == ["Put back"]
  click_drawing(tab, "Undo")
  expect thumbnails_of(tab) == ["C", "B", "A"]

  tab.click("Paint third")
  click_drawing(tab, "Remove")
  expect thumbnails_of(tab) == ["C", "B"] and opened(tab) == "Paint second"

  reload(tab)
  tab.click("Paint first")
  expect thumbnails_of(tab) == ["C", "B"] and disabled(tab) == ["Earlier", "Remove", "Put back"]
}

fn add_dot(tab: BrowserTab, at: Vec2) {
  tab.click("Add")
  drag(tab, at, at)
}

test "both pictures that a double click on Remove takes are put back, each with its Undo" {
  set_time_limit(15m)
  tab = open_strip([some(dot_a), some(dot_b)])
  tab.click("Paint second")
  tab.type("Size", "60")
  for at in [on_c, on_d] { add_dot(tab, at) }
  [a, b, c, d] = strip_after_a_second(tab) else panic("there are four")

  tab.click("Paint third")
  tab.double_click("Remove")
  expect strip_after_a_second(tab) == [a, b]
  tab.click("Put back")
  expect strip_after_a_second(tab) == [a, b, d] and opened(tab) == "Paint third"
  expect not tab.is_disabled("Put back")
  click_drawing(tab, "Put back")
  expect strip_after_a_second(tab) == [a, b, c, d] and opened(tab) == "Paint third"
  expect tab.is_disabled("Put back") and thumbnails_of(tab)[2] == "C"
  tab.click("Undo")
  expect strip_after_a_second(tab) == [a, b, some([]), d]
}

test "removed pictures come back latest first while there's room, and not after a reload" {
  set_time_limit(15m)
  tab = open_strip([some(dot_a), some(dot_b)])
  tab.click("Paint second")
  var removed = List<List<Dab>?>()
  for number in 1..=9 {
    add_dot(tab, vec2(F32(number * 150), 500))
    removed.push(strip_after_a_second(tab)[2])
    tab.click("Remove")
  }

  for _ in 0..6 { tab.click("Put back") }
  full = [some(dot_a), some(dot_b)] + removed[3..]
  expect strip_after_a_second(tab) == full and tab.is_disabled("Put back")
  for button in ["Remove", "Put back"] { tab.click(button) }
  expect strip_after_a_second(tab) == full

  reload(tab)
  for button in ["Paint third", "Remove", "Put back"] { tab.click(button) }
  expect strip_after_a_second(tab) == full
  tab.click("Remove")
  reload(tab)
  tab.click("Paint first")
  expect tab.count(css(".pictures canvas")) == 7 and tab.is_disabled("Put back")
}

test "a removed picture is out of reach once the strip and those to come back before it number eight" {
  set_time_limit(15m)
  tab = open_page(1280, 760)
  tab.click("Paint second")
  for _ in 0..6 { tab.click("Add") }
  for button in ["Paint first", "Remove", "Add"] { tab.click(button) }
  expect tab.is_disabled("Put back")

  for button in ["Remove", "Put back"] { tab.click(button) }
  expect tab.is_disabled("Put back") and opened(tab) == "Paint second"
  expect strip_after_a_second(tab).map(dabs => dabs?.size) == [none, 0, 0, 0, 0, 0, 0, 0]

  // The one that's unpainted is the plum tree, and not the koi.
  tab.click("Paint first")
  wait(1s)
  redraw(tab)
  expect is_black(color_on_sheet(tab, plum_trunk)) and not is_ink(color_on_sheet(tab, koi_patch))
}

test "a copy of the koi opens with no Undo, is erased by itself, and is kept as a painting" {
  set_time_limit(15m)
  tab = open_page()
  tab.click("Paint first")
  tab.click("Copy")
  wait(1s)
  redraw(tab)
  expect opened(tab) == "Paint second" and tab.is_disabled("Undo")
  expect is_red(color_on_sheet(tab, koi_patch))

  tab.click("Erase")
  drag(tab, koi_patch - vec2(30, 0), koi_patch + vec2(30, 0))
  for (button, is_whole) in [("Paint second", false), ("Paint first", true)] {
    tab.click(button)
    wait(1s)
    redraw(tab)
    expect is_ink(color_on_sheet(tab, koi_patch)) == is_whole
  }

  expect strip_after_a_second(tab).map(dabs => dabs is not none) == [false, true, false]
}

test "each button's key does what it does, on the easel alone, and even with no GPU" {
  set_time_limit(15m)
  tab = open_three_dots()
  if each(false, true) { tab.lose_gpu(missing_for: 1m) }
  for key in ["a", "o", "j", "l", "v", "b"] { tab.press(key) }
  tab.click("Paint second")
  (a, b, c) = (dot_a, dot_b, dot_c)
  outcomes: List<(Text, List<List<Dab>>, Text)> = [
    ("Add", [a, b, [], c], "Paint third"),
    ("Later", [a, b, c, []], "Paint fourth"),
    ("Remove", [a, b, c], "Paint third"),
    ("Earlier", [a, c, b], "Paint second"),
    ("Copy", [a, c, c, b], "Paint third"),
    ("Put back", [a, c, c, [], b], "Paint fourth"),
  ]
  for (button, strip, open) in outcomes {
    expect tab.attribute(button, "data-tip") is not none
    press_its_key(tab, button)
    expect strip_after_a_second(tab) == strip.map(dabs => some(dabs)) and opened(tab) == open
  }
}

test "a key ends the stroke, unless its button is disabled" {
  set_time_limit(15m)
  tab = open_strip([some([]), some([])])
  tab.click("Paint first")
  point_at(tab, vec2(300, 400))
  tab.pointer_down()
  for button in ["Earlier", "Remove", "Put back"] { press_its_key(tab, button) }
  point_at(tab, vec2(300, 700))
  button = each("Add", "Copy", "Later")
  press_its_key(tab, button)
  point_at(tab, vec2(900, 700))
  tab.pointer_up()
  wanted: List<Int> = match button {
    "Add" => [2, 0, 0]
    "Copy" => [2, 2, 0]
    else => [0, 2]
  }

  expect strip_after_a_second(tab).map(painting => Int(painting?.size else 99)) == wanted
}

fn expect_room(tab: BrowserTab, width: Int, height: Int) {
  wait(200ms)
  expect tab.count(css(".pictures canvas")) == 8
  expect is_in_view(tab, "button, input, canvas, .tally dt, .tally dd", width, height)
  expect tab.bounding_box(css("#sheet")).height >= F64(height) / 2.0
  expect not tab.overflows_horizontally(css("aside"))

  boxes = tab.bounding_boxes(css("button, input, #sheet"))
  for later, box in boxes { expect not boxes[..later].any(other => other.overlaps(box)) }
}

test "eight pictures and every control fit both windows, whichever way the sheet lies" {
  set_time_limit(15m)
  (size, other_size) = each(((1280, 760), (390, 800)), ((390, 800), (1280, 760)))
  tab = open_page(size.0, size.1, has_touch_screen: size.0 == 390)
  tab.click("Paint second")
  add_button = tab.bounding_box("Add")
  for _ in 0..6 { tab.click("Add") }
  wait(200ms)
  expect tab.bounding_box("Add") == add_button
    and disabled(tab) == ["Add", "Copy", "Later", "Put back"]

  for button in ["Add", "Copy"] { press_its_key(tab, button) }
  expect opened(tab) == "Paint eighth"
  for (width, height) in [other_size, size] {
    tab.resize(width, height)
    expect_room(tab, width, height)
    tab.click("Send the ink")
    expect_room(tab, width, height)
    expect tab.is_visible("Skip")
    tab.click("Paint eighth")
  }

  tab.click("Remove")
  tab.click("Add")
  expect tab.is_disabled("Put back")

  // Add has the focus and is disabled, which mustn't stop the keys.
  for _ in 0..7 { press_its_key(tab, "Earlier") }
  tab.click("Paint second")
  tab.click("Remove")
  expect strip_after_a_second(tab).count(dabs => dabs is none) == 1
  tab.click("Put back")
  expect strip_after_a_second(tab).map(dabs => dabs is none)
    == [false, true, true, false, false, false, false, false]
}
