// What's kept from one visit to the next, and what happens when saving or reading fails.
import shading { Vec2, vec2 }
import test_tabs { BrowserTab, css, wait }
import ../page/keeping { Shelf }
import ../testing/driving { begin_drag, drag, open_page, point_at, redraw, reload }
import ../testing/fixtures {
  boat_hull, dot_a, dot_b, dot_c, dot_d, koi_patch, meters_planned, plum_trunk, work_with,
}
import ../testing/looking { color_on_sheet, is_black, is_in_view, is_indigo, is_ink, is_red }
import ../testing/reading { kept_bytes, kept_work, notices, tally, tally_rows }
import ../work { Work }
import ../world { World }

with test_tabs

// A page with its first picture on the easel, cleared, and a broad brush.
fn open_easel(width: Int = 1100, height: Int = 600) -> BrowserTab {
  tab = open_page(width, height)
  tab.click("Paint first")
  tab.click("Clear")
  tab.type("Size", "60")
  tab
}

fn paint_stripe(tab: BrowserTab, x: F32) { drag(tab, vec2(x, 400), vec2(x, 700)) }

// Which of three places have a stripe of indigo.
fn stripes(tab: BrowserTab) -> List<Int> {
  redraw(tab)
  [300, 600, 900].filter(x => is_indigo(color_on_sheet(tab, vec2(F32(x), 600))))
}

test "both paintings and the grooves come back after a reload, even if the ink was paused" {
  set_time_limit(15m)
  tab = open_easel()
  paint_stripe(tab, 300)
  tab.click("Vermilion")
  tab.type("Tone", "6")
  paint_stripe(tab, 600)
  tab.click("Erase")
  tab.type("Size", "30")
  drag(tab, vec2(200, 480), vec2(700, 480))
  tab.click("Paint second")
  tab.click("Clear")
  tab.click("Send the ink")
  tab.click("Pause")
  drag(tab, vec2(800, -10), vec2(800, 1010))
  tab.click("Draw")
  drag(tab, vec2(600, 400), vec2(1100, 300))
  reload(tab)

  expect stripes(tab) == [300] and is_red(color_on_sheet(tab, vec2(600, 600)))
  expect not [vec2(300, 480), vec2(600, 480), koi_patch].any(at => is_ink(color_on_sheet(tab, at)))
  expect tally(tab).settled == 100_000 and notices(tab).is_empty()

  // The page plans just as a world does that has those paintings, and was cut and drawn on afresh.
  kept = kept_work(tab) else panic("the work was saved")
  var twin = World.reopen(kept, 1)
  twin.obey(:restore_grooves)
  twin.obey(:cut(vec2(800, -10), vec2(800, 1010)))
  twin.obey(:draw_groove(vec2(600, 400), vec2(1100, 300)))
  expect twin.work() == kept and kept.paintings[1] == []
  twin.obey(:turn_back)
  twin.pass_time(0.0)
  tab.click("Pause")
  tab.click("Turn back")
  wait(200ms)
  expect tally(tab).meters_to_go == meters_planned(twin)

  for thumbnail in ["Paint first", "Paint second"] {
    tab.click(thumbnail)
    wait(200ms)
    expect tab.is_disabled("Undo")
  }

  expect tab.is_visible(
    "Paint anything. If you don't, the ink will lie evenly over the whole sheet."
  )
}

test "a painting reopens on its own sheet, and the room beside the controls decides once it's gone" {
  set_time_limit(15m)
  tab = open_easel(1280, 760)
  corners = [vec2(40, 40), vec2(1460, 960)]
  for at in corners { drag(tab, at, at) }
  tab.resize(390, 800)
  reload(tab)
  redraw(tab)
  expect tab.count(css("canvas.landscape")) == 2
  expect corners.all(at => is_indigo(color_on_sheet(tab, at)))
  expect is_in_view(tab, "button, #sheet", 390, 800)

  tab.click("Paint first")
  expect is_in_view(tab, "button, input, #sheet", 390, 800)
  tab.click("Gallery")
  reload(tab)
  expect tab.count(css("canvas.portrait")) == 2
  expect tally_rows(tab) == ["Settled: 100,000", "Still to travel: 0 m"]
  expect is_in_view(tab, "button, .tally dt, .tally dd", 390, 800)
}

test "Undo, Gallery and Restore are saved, and so is a stroke that another follows at once" {
  set_time_limit(15m)
  tab = open_page()
  drag(tab, vec2(800, -10), vec2(800, 1010))
  wait(200ms)
  expect kept_work(tab)?.is_as_new(1) == false
  tab.click("Restore")
  wait(200ms)
  expect kept_work(tab)?.is_as_new(1) == true

  tab.click("Paint second")
  for (button, is_painted) in [("Clear", true), ("Gallery", false), ("Undo", true)] {
    tab.click(button)
    wait(200ms)
    expect kept_work(tab) is some(kept) and (kept.paintings[1] is not none) == is_painted
  }

  point_at(tab, vec2(300, 400))
  tab.pointer_down()
  tab.pointer_up()
  point_at(tab, vec2(600, 400))
  tab.pointer_down()
  wait(1s)
  expect kept_work(tab) is some(kept) and kept.paintings[1] is some(dabs) and dabs.size == 1
}

test "a stroke is saved if the tab is hidden or the GPU is lost before the next frame" {
  set_time_limit(15m)
  tab = open_easel()
  wait(200ms)
  begin_drag(tab, vec2(300, 400), vec2(300, 700))
  if each(true, false) {
    tab.hide()
  } else {
    tab.lose_gpu(missing_for: 5s)
    tab.pointer_up()
  }

  wait(1s)
  expect kept_work(tab) is some(kept) and kept.paintings[0] is some(dabs) and dabs.size == 2
}

test "a tab that's only watched doesn't save over another's painting" {
  set_time_limit(15m)
  watched = open_page()
  watched.click("Hurry")
  painter = open_easel()
  paint_stripe(painter, 300)
  wait(1s)
  painter.close()

  wait(40s)  // That's two minutes of the tour.
  watched.click("Turn back")
  watched.hide()
  watched.show()
  reload(watched)
  expect stripes(watched) == [300]
}

test "of two tabs, the one that was changed last is kept whole, whichever is looked at last" {
  set_time_limit(15m)
  (earlier, later) = (open_page(), open_easel())
  begin_drag(earlier, vec2(800, -10), vec2(800, 1010))
  earlier.pointer_up()
  earlier.hide()
  paint_stripe(later, 600)
  earlier.show()
  reload(earlier)
  expect stripes(earlier) == [600]
  expect kept_work(earlier)?.links == World(:landscape, 1).work().links
}

test "when storage is full the page says so and goes on, and what was kept stays" {
  set_time_limit(15m)
  tab = open_easel()
  paint_stripe(tab, 300)
  wait(1s)
  expect notices(tab).is_empty()

  tab.set_storage_full(true)
  paint_stripe(tab, 600)
  wait(2s)
  expect stripes(tab) == [300, 600] and notices(tab) == ["Your work couldn't be saved."]

  makes_room = each(false, true)
  if makes_room {
    tab.set_storage_full(false)
    paint_stripe(tab, 900)
    wait(1s)
    expect notices(tab).is_empty()
  }

  reload(tab)
  expect stripes(tab) == if makes_room { [300, 600, 900] } else { [300] }
}

test "damaged work opens as a first visit does, and is left alone until the next change" {
  set_time_limit(15m)
  whole = World(:portrait, 1).work().encode()
  damaged: List<u8> = each(
    whole[..whole.size / 2],
    work.kept_with_grooves([(0, 1), (1, 384)]),
    work.kept_with_grooves([(0, 1), (7, 7)]),
    work.kept_with_length(1),
    work.kept_with_length(9),
  )

  tab = open_page()
  tab.store_file(keeping.file_name, damaged)
  reload(tab)
  redraw(tab)
  expect is_red(color_on_sheet(tab, koi_patch))
  expect notices(tab) == ["Your saved work couldn't be read."]
  expect tab.count(css(".pictures button")) == 2

  tab.click("Hurry")
  wait(20s)                                  // That's a minute of the tour.
  drag(tab, vec2(-15, 100), vec2(-15, 900))  // This cuts nothing.
  wait(1s)
  expect kept_bytes(tab) == damaged
  expect notices(tab) == ["Your saved work couldn't be read."]

  drag(tab, vec2(800, -10), vec2(800, 1010))
  wait(1s)
  var twin = World(:landscape, 1)
  twin.obey(:cut(vec2(800, -10), vec2(800, 1010)))
  expect notices(tab).is_empty() and kept_work(tab) == twin.work()
}

test "work from before there was a strip opens as two pictures, and is left alone until a change" {
  set_time_limit(15m)
  tab = open_page()
  tab.store_file(keeping.file_name, work.kept_before_strips)
  reload(tab)
  redraw(tab)
  expect is_indigo(color_on_sheet(tab, vec2(300, 330))) and notices(tab).is_empty()
  expect tab.count(css(".pictures button")) == 2

  tab.click("Paint second")
  wait(1s)
  redraw(tab)
  expect is_black(color_on_sheet(tab, plum_trunk))
  tab.click("Send the ink")
  wait(1s)
  expect kept_bytes(tab) == work.kept_before_strips

  before = kept_work(tab) else panic("it can be read")
  tab.click("Paint second")
  tab.click("Clear")
  wait(1s)
  expect kept_work(tab) == Work { ..before, paintings: [before.paintings[0], some([])] }
}

test "a strip of three reopens on its own sheet, even with no painting" {
  set_time_limit(15m)
  tab = open_page(390, 800)
  tab.store_file(keeping.file_name, work_with([none, none, none]).encode())
  reload(tab)
  expect tab.count(css("canvas.landscape")) == 3
}

// ## Things that change nothing

// It's above the sheet, and still on the canvas in a window of 1280 by 760.
const in_margin: Vec2 = vec2(750, -50)

// These leave the first picture on the easel. The second has to be bare already.
fn change_nothing(tab: BrowserTab) {
  tab.click("Draw")
  drag(tab, vec2(905, 419), vec2(963, 425))  // This groove is wide on a new sheet.
  tab.click("Paint second")
  tab.click("Clear")
  tab.click("Paint first")
  drag(tab, in_margin, in_margin)
  wait(1s)
}

fn clear_second_and_send(tab: BrowserTab) {
  for button in ["Paint second", "Clear", "Send the ink"] { tab.click(button) }
  wait(1s)
}

test "what changes nothing doesn't save over another tab's painting, or add a step to Undo" {
  set_time_limit(15m)
  tab = open_page(1280, 760)
  clear_second_and_send(tab)
  painter = open_easel(1280, 760)
  paint_stripe(painter, 300)
  wait(1s)
  painter.close()

  painted = kept_bytes(tab) else panic("the stripe was saved")
  change_nothing(tab)
  expect kept_bytes(tab) == painted and tab.is_disabled("Undo")

  tab.click("Paint second")
  tab.click("Undo")
  wait(1s)
  expect kept_work(tab) == work_with([none, none])
}

test "what changes nothing doesn't take down the message that saving failed" {
  set_time_limit(15m)
  tab = open_page(1280, 760)
  tab.set_storage_full(true)
  clear_second_and_send(tab)
  tab.set_storage_full(false)
  change_nothing(tab)
  expect notices(tab) == ["Your work couldn't be saved."] and kept_work(tab) is none
}

test "a stroke only makes the koi a painting once its brush touches the sheet" {
  set_time_limit(15m)
  tab = open_page(1280, 760)
  tab.click("Paint first")
  drag(tab, vec2(300, -50), vec2(900, -50))
  tab.click("Send the ink")
  wait(3s)
  tab.click("Skip")
  tab.click("Paint first")
  wait(1s)
  redraw(tab)
  expect is_black(color_on_sheet(tab, boat_hull))
  expect kept_work(tab) is none

  for (size, to) in [("16", vec2(750, 200)), ("60", in_margin)] {
    tab.type("Size", size)
    drag(tab, in_margin, to)
    wait(1s)
    expect kept_work(tab) is some(kept) and kept.paintings[0] is not none
    tab.click("Undo")
    wait(1s)
    expect kept_work(tab) == work_with([none, none]) and tab.is_disabled("Undo")
  }
}

// ## Reads that the browser fails

const failed_read_message =
  "Your saved work couldn't be opened, so changes here won't be saved. Reload to try again."

// It stands in for the browser's reads, whose answers a test then chooses. Saves are still real.
data EmptyShelf {}

EmptyShelf is Shelf {
  fn fetch(self) -> Shelf.fetch { :missing }
}

// A page that has just failed to read the strip A, B, C, D.
fn open_after_failed_read() -> BrowserTab {
  tab = open_page(1280, 760)
  tab.store_file(keeping.file_name, four_dots().encode())
  Shelf.fetch.answer_next(:failed_read)
  reload(tab)
  tab
}

fn four_dots() -> Work {
  work_with([some(dot_a), some(dot_b), some(dot_c), some(dot_d)])
}

test "a strip outlasts a failed read, in a tab that works but doesn't save"
    with Shelf = EmptyShelf {} {
  set_time_limit(15m)
  tab = open_after_failed_read()
  redraw(tab)
  expect is_red(color_on_sheet(tab, koi_patch)) and tab.count(css(".pictures button")) == 2

  wait(2s)
  drag(tab, vec2(800, -10), vec2(800, 1010))
  wait(200ms)
  expect tab.has_text(css("figcaption"), "The cuts have stranded")
  tab.click("Paint first")
  tab.click("Clear")
  wait(2s)
  expect tab.has_text(css("figcaption"), "Paint anything.")
  expect kept_work(tab) == four_dots() and notices(tab) == [failed_read_message]

  tab.resize(390, 800)
  expect is_in_view(tab, ".notice", 390, 800) and not tab.overflows_horizontally(css(".notice"))

  Shelf.fetch.answer_next(:found(kept_bytes(tab) else panic("the strip is still kept")))
  reload(tab)
  expect tab.count(css(".pictures button")) == 4 and notices(tab).is_empty()
  tab.click("Paint first")
  tab.click("Later")
  wait(1s)
  expect kept_work(tab) == work_with([some(dot_b), some(dot_a), some(dot_c), some(dot_d)])
}
