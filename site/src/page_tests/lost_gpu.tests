// What happens when the browser takes the GPU away.
import shading { vec2 }
import test_tabs { BrowserTab, becomes_true, wait }
import ../testing/driving { open_page, open_painting, redraw }
import ../testing/fixtures { koi_patch }
import ../testing/looking { color_on_sheet, is_indigo, is_red }

with test_tabs

test "the picture comes back after the GPU has been lost" {
  set_time_limit(15m)
  tab = open_page()
  wait(300ms)
  tab.lose_gpu(missing_for: 3s)
  expect becomes_true(3s, () => tab.is_visible("This page needs WebGPU."))
  expect becomes_true(5s, () => not tab.is_visible("This page needs WebGPU."))
  wait(200ms)
  redraw(tab)
  expect is_red(color_on_sheet(tab, koi_patch))
}

test "ink that's queuing is still red after the GPU has been lost" {
  set_time_limit(15m)
  tab = open_page()
  wait(7s)
  tab.click("Pause")
  tab.lose_gpu(missing_for: 1s)
  wait(3s)
  redraw(tab)
  expect is_red(color_on_sheet(tab, vec2(518, 735)))  // This is a blot by the koi's tail.
}

test "the picture comes back if the GPU was lost and found while the tab was hidden" {
  set_time_limit(15m)
  tab = open_page()
  wait(300ms)
  tab.hide()
  tab.lose_gpu(missing_for: 1s)
  wait(10s)
  tab.show()
  wait(200ms)
  redraw(tab)
  expect is_red(color_on_sheet(tab, koi_patch))
}

test "a painting outlasts each loss of the GPU, whichever part of that the tab is hidden for" {
  set_time_limit(15m)
  tab = open_painting()
  wait(1s)
  for hidden_at_loss in [false, true] {
    for hidden_at_return in [false, true] {
      set_hidden(tab, hidden_at_loss)
      tab.lose_gpu(missing_for: 1s)
      wait(500ms)
      set_hidden(tab, hidden_at_return)
      wait(2s)
      tab.show()
      wait(200ms)
      redraw(tab)
      expect is_indigo(color_on_sheet(tab, vec2(790, 600))) and not tab.is_disabled("Undo")
    }
  }
}

fn set_hidden(tab: BrowserTab, is_hidden: Bool) {
  if is_hidden { tab.hide() } else { tab.show() }
}
