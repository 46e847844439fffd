import shading { Vec2, vec2 }
import test_tabs { BrowserTab, becomes_true, css, wait }
import ../looking { color_on_sheet, drag, lightness, open_page, redraw }
import ../pictures/album { Paintings }
import ../world { dot_a, dot_b, dot_c, work_with }
import ./keeping

with test_tabs

// A picture is only drawn afresh in the frame in which it changes, so the GPU can't skip these.
fn drawing(tab: BrowserTab, steps: fn()) {
  tab.set_gpu_drawing(true)
  steps()
  wait(200ms)
  tab.set_gpu_drawing(false)
}

fn reload(tab: BrowserTab) {
  wait(1s)
  drawing(tab, () => tab.reload())
}

fn open_strip(paintings: Paintings) -> BrowserTab {
  tab = open_page()
  tab.store_file(keeping.file_name, work_with(paintings).encode())
  reload(tab)
  tab
}

fn open_three_dots() -> BrowserTab { open_strip([some(dot_a), some(dot_b), some(dot_c)]) }

const landmarks: List<(Text, Vec2)> = [
  ("A", vec2(300, 300)), ("B", vec2(1200, 300)), ("C", vec2(750, 800)),
]

// What each thumbnail shows, in order.
fn thumbnails_of(tab: BrowserTab) -> List<Text> {
  List.filled_by(tab.count(css(".pictures canvas")), place => {
    canvas = css("#picture-{ordinals[place]}")
    box = tab.bounding_box(canvas)
    landmarks
      .filter(
        ((_, at)) => lightness(
          tab.color_at(canvas, box.width * F64(at.x / 1500), box.height * F64(at.y / 1000))
        ) < 180
      )
      .map(((name, _)) => copy name)
      .join("")
  })
}

// The thumbnail that's marked, as a screen reader has it.
fn marked(tab: BrowserTab) -> Text {
  tab.name_of(css(".pictures [aria-current=true]:has(.frame > svg)"))
}

fn spoken(tab: BrowserTab) -> Text { tab.texts(css(".pictures .sr-only")).join("") }

fn settled(tab: BrowserTab) -> Text { copy tab.texts(css(".tally dd"))[3] }

test "each kept picture has a thumbnail, and the mark runs ahead of the ink in the tour's direction" {
  set_time_limit(15m)
  tab = open_three_dots()
  expect thumbnails_of(tab) == ["A", "B", "C"] and marked(tab) == "Paint second"
  expect spoken(tab) == "The ink goes forward, and is bound for the second picture."

  tab.click("Turn back")
  wait(200ms)
  expect marked(tab) == "Paint third" and settled(tab) == "0"
  expect spoken(tab) == "The ink goes backward, and is bound for the third picture."

  tab.click("Hurry")
  expect becomes_true(60s, () => marked(tab) != "Paint third")
  expect marked(tab) == "Paint second" and settled(tab) == "100,000"

  tab.click("Paint third")
  tab.click("Send the ink")
  expect spoken(tab) == "The ink goes forward, and is bound for the second picture."
}

// How light the sheet is where each dot would be.
fn lightnesses(tab: BrowserTab) -> List<Int> {
  wait(2s)
  redraw(tab)
  landmarks.map(((_, at)) => lightness(color_on_sheet(tab, at)))
}

test "on the easel, just the picture before the open one shows faintly, and the last is before the first" {
  set_time_limit(15m)
  tab = open_strip([some([]), some(dot_a), some(dot_b), some(dot_c)])
  var seen = List<List<Int>>()
  for ordinal in ordinals[..4] {
    tab.click("Paint {ordinal}")
    seen.push(lightnesses(tab))
  }

  // Each dot is bare paper where the picture after next, or the one before, is open.
  bare = [seen[3][0], seen[0][1], seen[1][2]]
  expect seen[0][0] == bare[0] and seen[1][1] == bare[1] and seen[2][2] == bare[2]
  for dot, open in [2, 3, 0] { expect 3 <= bare[dot] - seen[open][dot] <= 12 }
}
