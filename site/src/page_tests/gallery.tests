// The gallery's pictures, as the tour and the Gallery button bring them.
import shading { Vec2, vec2 }
import test_tabs { BrowserTab, becomes_true, wait }
import ../paper/carving
import ../pictures/gallery { Subject }
import ../pictures/picture { Picture }
import ../pictures/strip { Place }
import ../testing/driving { open_page, redraw, while_drawing }
import ../testing/fixtures { plum_trunk, twin_after }
import ../testing/looking { color_in_thumbnail, color_on_sheet, lightness }
import ../testing/reading { tally }
import ../world { World }

with test_tabs

// The tones of a picture at a point and all round it.
fn tones_around(painted: Picture, at: Vec2) -> List<u8> {
  List
    .filled_by(9, k => at + vec2(F32(k % 3 - 1), F32(k / 3 - 1)) * 12)
    .map(near => painted.dabs.last_where(dab => dab.distance_to(near) <= 0)?.tone else 0)
}

// Three places that are thick with paint in one picture and bare in another. They're clear of the
// grooves, and on the half of the sheet where the plum tree leaves no ink.
fn places_only_in(painted: Picture, other: Picture, twin: World) -> List<Vec2> {
  List
    .filled_by(50 * 100, k => vec2(F32(k % 50), F32(k / 50)) * 10)
    .filter(
      at => tones_around(painted, at).all(tone => tone >= 5)
        and tones_around(other, at).all(tone => tone == 0)
        and carving.groove_near(twin.traffic.plan.grooves, twin.sheet, at, 10) is none
    )[..3]
}

fn is_in_thumbnail(tab: BrowserTab, place: Place, at: Vec2) -> Bool {
  lightness(color_in_thumbnail(tab, place, at)) < 200
}

test "when the tour changes a picture, its thumbnail and its ghost change too" {
  set_time_limit(15m)
  var twin = twin_after(0.0), until_change = 0ms
  koi = copy twin.album.leaves[0].picture
  while twin.album.leaves[0].picture == koi {
    twin.pass_time(0.1, speed: 3.0)
    until_change += 100ms
  }

  boat = gallery.picture_of(:sailboat, 0, twin.sheet)
  (on_koi, on_boat) = (places_only_in(koi, boat, twin), places_only_in(boat, koi, twin))
  tab = open_page()
  tab.click("Hurry")
  wait(until_change - 400ms)
  redraw(tab)
  expect on_koi.all(at => is_in_thumbnail(tab, 0, at))
  expect not on_boat.any(at => is_in_thumbnail(tab, 0, at))

  // A picture is only drawn afresh in the frame in which it changes, so the GPU can't skip these.
  tab.set_gpu_drawing(true)
  wait(800ms)
  tab.set_gpu_drawing(false)
  expect on_boat.all(at => is_in_thumbnail(tab, 0, at))
  expect not on_koi.any(at => is_in_thumbnail(tab, 0, at))
  expect is_in_thumbnail(tab, 1, plum_trunk)

  // The ghost comes when the ink sets out, and the pause keeps the ink from covering it.
  before = (on_koi + on_boat).map(at => lightness(color_on_sheet(tab, at)))
  expect becomes_true(3s, () => tally(tab).waiting > 0)
  tab.click("Pause")
  wait(2s)
  redraw(tab)
  darkening =
    List.filled_by(6, k => before[k] - lightness(color_on_sheet(tab, (on_koi + on_boat)[k])))
  expect darkening[..3].all(step => step.abs() <= 3) and darkening[3..].all(step => 6 < step < 25)
}

// Those of the subjects whose paint the first thumbnail has, in places that each other one leaves
// bare.
fn seen_in_first_thumbnail(tab: BrowserTab, subjects: [Subject]) -> List<Subject> {
  twin = twin_after(0.0)
  pictures = Map.of(subjects, subject => (subject, gallery.picture_of(subject, 0, twin.sheet)))
  subjects.filter(
    subject => subjects.all(
      other => other == subject
        or places_only_in(pictures[subject], pictures[other], twin)
          .all(at => is_in_thumbnail(tab, 0, at))
    )
  )
}

test "Undo doesn't wind the gallery back, and the tour goes on from the last picture that was taken" {
  set_time_limit(15m)
  subjects: List<Subject> = [:koi, :sailboat, :butterfly, :cat]
  tab = open_page(1280, 760)
  tab.click("Paint first")
  for (button, subject) in [
    ("Gallery", Subject.sailboat),
    ("Undo", Subject.koi),
    ("Gallery", Subject.butterfly),
  ] {
    while_drawing(tab, () => tab.click(button))
    expect seen_in_first_thumbnail(tab, subjects) == [subject]
  }

  tab.click("Send the ink")
  wait(3s)
  while_drawing(tab, () => tab.click("Skip"))
  expect seen_in_first_thumbnail(tab, subjects) == [:cat]
}
