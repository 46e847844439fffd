# Reviews

Each is about the code of its day. Bugs 1, 2, 3 and 5 and the double click on Remove have since been fixed, and README.md has what still holds of the rest.

## 2027-01-09, at f632e35

I read the code and tried the page in Chromium, with a software GPU: two tabs, damaged and unreadable work, no GPU and a lost one, keys with modifiers and after a slider or a disabled button, doing things twice, a sheet with no grooves, the smallest dots in opposite corners, Skip on stranded ink, 55 strokes on a painting of 50,000 dabs, and windows from 320 px wide. In four random sessions of 160 steps the grains always came to 100,000, and the last plan cost the same in the page, after a reload and in native code. I found nothing wrong in the planner, the traffic or Skip.

Points are on the lying sheet, 1500 by 1000, in a window of 1280 by 760.

### Bugs, worst first

**1. An act that changes nothing is saved, and destroys another tab's painting.**
- Input: on a first visit, open two tabs. In the second, open the first picture, press Clear, paint a stroke and close the tab. In the first, choose Draw and drag from (905, 419) to (963, 425), along a groove that's already wide.
- Right: nothing is saved, and the stroke is still kept. README.md says that something that changes nothing never saves. Restore on a new sheet and a cut that misses both leave it alone.
- Seen: what's kept has no painting, and a new sheet's grooves. The stroke is gone for good, with no message. The same drag also overwrites damaged work, which should stay untouched until a change.
- Clear on a picture that's already cleared loses the stroke too. For that, clear the second picture in the first tab before opening the other, and press Clear again in place of the drag.

**2. After one failed read of storage, the first cut destroys work that isn't damaged.**
- Input: save a strip of four, with a painting. Open the page while the browser fails one read, which I arranged by having IndexedDB's `get` throw an UnknownError once. Cut a groove, as the caption invites, and open the page again.
- Right: the strip of four is still there. README.md only lets a change replace work that's damaged, and `stet doc Storage.get_file` says of a failed read, "don't store another in its place". Without the cut, the next visit has all four.
- Seen: the page says "Your saved work couldn't be read.", just as for damaged work, with no word that a reload may help or that a change will replace it. After the cut, the strip of four is gone for good.

**3. A click beside the sheet turns a gallery picture into a painting.**
- Input: on a first visit, open the first picture, and click once at (750, -50), in the bare margin above the sheet. Send, wait 3 seconds and press Skip.
- Right: no paint reached the sheet, so nothing is saved and the koi gives way to the sailboat. README.md says that something that changes nothing never saves, and that the tour only spares paintings.
- Seen: the koi looks the same, but it's saved as a painting and doesn't give way, with nothing to show why. The click also destroys another tab's painting, as in bug 1.

**4. While the GPU is lost, Clear is saved but Undo stays disabled.**
- Input: reopen a painting and put it on the easel. Lose the GPU for 30 seconds, and press Clear meanwhile.
- Right: Undo is enabled, since there's a change to take back.
- Seen: the cleared picture is saved at once, and the Undo button is disabled, though Ctrl+Z works. Someone who reloads, as "This page needs WebGPU." may suggest, loses the painting.

### For the owner to decide

These are as README.md says, or it's silent, but each could hurt.

- **A double click on Remove loses a painting for good.** With four pictures it removes two, saves at once, and Put back returns only the second.
- **One change in an old tab replaces all that a newer tab has saved,** with no warning. It needn't touch a picture.
- **Gallery or Clear, and then a reload, loses a painting for good,** since Undo's history isn't kept. Each is one key, and neither asks first. The picture that Gallery brought isn't kept either.
- **The tools work unseen while there's no GPU.** One drag over the empty canvas cut 24 grooves and saved that, and Cut has no Undo.
- **On an upright phone, the controls move when the easel opens.** At 390 by 800, Erase lands where the third of four thumbnails was, so a double tap would pick the eraser. At 320 px wide, the journey's buttons no longer fit without scrolling sideways.

## 2027-01-09, a second look, at f303c5c

The code hasn't changed since the review above, so its four bugs are still open, and I didn't try them again. I read the code, and ran the built page in real time in Chromium, with a software GPU and emulated touch. These all held:

- **The upright sheet.** Four plans, with a drawn groove, a cut and stranded ink, cost just what a separate solver found, and stranded the same number.
- **Input.** Fingers, a long press, two mouse buttons at once, a drag with the page's text selected or that ends over the panel, Caps Lock, and Ctrl+Z as on a Mac.
- **The browser.** A real crash of its GPU process, leaving and coming Back, clearing the site's data while the page is open, and windows from 1 to 9,000 px wide.
- **Size.** 400 drawn grooves, and eight paintings of 216,000 dabs with full Undo histories, which saved in 0.8 seconds and reopened in 1.7. Memory stayed level through five minutes of a hurried tour.

I didn't try a real GPU, a real phone or another browser.

### Bugs, worst first

Both are small.

**5. If the window changes size during a drag, the tool cuts or paints a line that the pointer never went along.**
- Input: on a first visit at 1280 by 760, press Pause and Turn back. Press the knife at (1200, 500), and hold it there. Make the window 1920 by 1080, as going to full screen does. Move the pointer by one pixel, and release it.
- Right: nothing is cut, and Still to travel stays at 12,993 m. README.md says that the knife cuts the grooves that it crosses and the one that it's pressed on, "and no others".
- Seen: 12 grooves are cut, in a line a third of the sheet long, and Still to travel is 13,084 m. That's saved, and Cut has no Undo.
- Turning a phone does it too. At 390 by 800, rest a finger in the middle of a cleared picture, turn to 800 by 390 and move 20 px. The stroke runs from the middle right off the sheet's edge.

**6. The sheet can lie on its side in a tall window.**
- Input: make a first visit on a touch screen at 375 by 553, as on a small phone with the browser's bars showing, or at 768 by 950.
- Right: the sheet is upright. README.md says, "It stands upright if the page opens in a tall window."
- Seen: it lies on its side in both. It also stands upright in the wide windows 1280 by 1024 and 1024 by 768. Each time it suits the room that the controls leave, so it may be README.md that's wrong.

### For the owner to decide

- **Damage that leaves the file's form intact goes unnoticed.** I changed one bit of a kept painting of one dot, which made its radius negative. It reopened blank, with no message. Of the 50,776 ways to change one bit of a kept strip of three, 8,463 pass as sound. I reopened 172 of those, and none crashed.
- **A pinch on a phone cuts grooves.** The sheet doesn't zoom, the first finger is the knife, and the cut is saved. Only Restore takes it back, along with every other cut and drawn groove.
- **In a high-contrast mode, the inks can't be told apart.** With dark forced colors, all but the chosen one are the same empty ring. The tally's bar vanishes too.
- **The sheet gets almost no room in a small wide window.** At 320 by 256, which is 1280 by 1024 zoomed to 400%, it has 16 px across.
- **The letter keys do nothing on a Russian layout.** I tried P and A. Ctrl+Z works.
