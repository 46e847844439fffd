# Ink by the Cheapest Road

A hundred thousand grains of ink turn one picture into another. They travel a web of grooves between 384 wells, by the least total distance that the grooves allow. Blue arrowheads show the plan, blots swell where grains queue for a narrow groove, and the traffic leaves a gray wash. Left alone, the ink tours a gallery of eight pictures.

    stet run     # serves it at http://127.0.0.1:8080, for a browser that has WebGPU
    stet prove   # proves the rules
    stet test    # runs the tests, some of which draw the page in Chromium

## What you can do

- **Cut** grooves by dragging across them, or **draw** a wide one from any well to any other. The plan changes at once. Each of the new sheet's grooves that's missing leaves a rust-colored mark, until its wells are joined again. While any ink is stranded, the tour waits.
- **Paint** any picture in a strip of two to eight, in five inks, and send the ink round them. The picture before the open one shows faintly, for tracing, and before the first comes the last. The tour never replaces a picture that you've painted on, until you undo the painting or take another from the gallery.
- **Add** a cleared picture after the open one, or a **Copy**, which counts as a painting. Move the open one **Earlier** or **Later**, or **Remove** it. **Put back** returns removed pictures one at a time, latest first, each to the place that it had, and only once. It remembers the last eight, and needs room in the strip. Undo's history goes with its picture, and Undo never changes the strip.
- **Pause** or **hurry** the ink, or **turn it back**, which reverses the tour until the next Turn back or Send.
- **Skip** the rest of a journey, even while it's paused. The picture that the ink was heading for is there at once, whole, and from then on it's like any other arrival. The wash that's on the paper stays, and the skipped part adds none. Skip is disabled while the ink rests, and whenever the grooves on the sheet strand any grain, from the instant of the cut. A parted web that strands nothing can still be skipped. The easel doesn't have Skip.
- Point at a groove to see how many grains have still to enter it. **Prices** draws the contour map that shows why no plan is cheaper.

A button's tooltip gives its key. A key that's held acts once. A context menu, hiding the tab, or a change in the size of the window or of the sheet in it ends a drag: what was cut or painted stays, and an unfinished Draw draws nothing.

## The tour

Send lays the ink on the first picture. It goes to each in turn, and from the last to the first. Once it has settled after a journey, the picture behind it gives way to the gallery's next, unless that's a painting. Gallery pictures are laid toward one end of the sheet in odd places and the other in even ones, and stay where they lie if they're moved.

The strip's arrows show the tour's direction, and a drop marks the picture that the ink is heading for or will leave for next.

## What's kept

The browser keeps the strip's length and order, each picture that has been painted on or cleared, and the grooves with their widths, within a second of finishing any change.

- The page reopens as after Send, on the sheet that the work was made on, upright or lying. An unpainted picture in the nth place reopens as the gallery's nth. With two pictures, no painting and the grooves as new, the room beside the controls decides how the sheet lies.
- Work that was saved before there was a strip opens as a strip of two. A kept strip of under two or over eight is damaged.
- A tab that's only watched never saves. Nor does something that changes nothing: a cut that misses every groove, Draw along a groove that's already wide, Restore when the grooves are as new, Clear on a bare picture, or a stroke that stays in the margin. None of those adds a step to Undo, makes a gallery picture a painting, or takes down a message about saving.
- A picture is bare if it's been added or cleared and has no stroke. A stroke counts once its brush touches the sheet, even if it's the eraser on bare paper. Gallery and the strip's six buttons always count, and skipping never does.
- If saving fails, the page says so until a later change is saved, and what was kept before stays.
- If what was kept is damaged, the page opens as on a first visit. It says so, and leaves that untouched, until the next change.
- If the browser fails the read, the page also opens as on a first visit. That tab then saves nothing, and keeps saying so, until it's reloaded.

## Limits

- Of two tabs, the one that was changed last is kept, whole. Their work isn't merged, an open tab doesn't show what another has saved, and nothing warns before one replaces the other's.
- The journey, its direction, the wash, Undo's history and removed pictures aren't kept.
- A removed picture is out of reach once the strip and the pictures that are waiting to come back before it number eight. Whichever is removed to make room is the next to come back, so Put back returns six in a row at most.
- Each save writes the whole strip, so hours of scribbling on any of its pictures make it slower.
- Undo goes back 50 changes to each picture. There's no Redo, and no Undo for Cut, Draw or Restore.
- Gallery and Clear don't ask first, so after a reload the painting that they replaced is gone. The picture that Gallery brought isn't kept either.
- Damage that leaves the kept file's form intact, such as one changed bit, can go unnoticed. A painting may then reopen altered or blank, with no message.
- While there's no GPU, the tools work unseen and their changes are saved. The Undo button doesn't keep up meanwhile, though Ctrl+Z works.
- The sheet doesn't zoom. In a pinch the first finger holds the tool, so it can cut grooves.
- On an upright phone the controls move when the easel opens, so a double tap on a thumbnail can press another button. At 320 px wide the journey's buttons scroll sideways, and a small wide window leaves the sheet almost no room.
- In a high-contrast mode, the inks can't be told apart and the tally's bar vanishes.
- The buttons and sliders work by keyboard, but cutting, drawing, painting and pointing at a groove need a pointer. The letter keys do nothing on a layout such as Russian.

## The rules

These are proved, for any grooves, any pictures and any cuts or turns along the way:

- **No grain is added or lost.** There are always 100,000, and each one is in exactly one place: waiting on the old picture, in a queue, in a groove or settled.
- **No cheaper plan exists between the wells.** No other way of using the grooves delivers as much ink for less distance. That's also true of what's left of the plan at each moment.
- **The grains travel just the distance that was planned,** if the journey is left alone. Any that were in a groove when the plan was made also finish that groove. Still to travel falls by just as much as the grains move.
- **The plan uses the grooves that you've left on the sheet,** with their widths, and no grain moves by an older plan. Only Cut, Draw and Restore change the grooves. Cutting only takes grooves away, and drawing leaves one wide groove between its two wells and changes no other.
- **The plan never sends grains both ways along one groove.** Nor do grains ever meet head on between two wells, even after the plan has changed.
- **The ink never jams.** A plan is always found, and if it's left alone it's carried out to the end. That may leave ink stranded by cuts.
- **Each well ends with exactly its target, if the grooves connect them all.** Its target is its share of the picture that the ink is heading for. If they don't connect them all, ink is only stranded where it has no road to a well that's short.
- **Left alone, the ink leaves a picture only after all 100,000 grains have settled on it** and rested there. Nor does the tour replace any picture before then, so it waits for stranded ink.
- **Left alone, the ink visits every picture in order.** Once it has rested, it leaves for the next picture in the tour's direction. In a journey, only Turn back and Send change that direction, and Turn back heads for the neighboring picture that way.
- **Skip ends one journey at most, and the tour then goes where it would have gone.** All 100,000 grains settle on the picture that they were heading for, and begin their rest. If they had all settled already, or any is stranded, or a picture is on the easel, it does nothing. It never changes a painting, the strip's order, a groove or the wash.
- **Skip never takes ink where it has no road.** Each part of the web that cuts have closed off has just as many grains afterward, even if the last cut came in the same frame. That's a rule about how many, since Skip lays the picture afresh and doesn't follow each grain.
- **The tour never changes a painting,** nor any picture but the one behind the ink. Painting changes only the picture that's open on the easel, and so never its copy.
- **Rearranging never alters a picture or its Undo history, and only Remove takes one away.** Put back returns each picture just as it was, and only once. Add, Copy, Earlier, Later, Remove and Put back each do what's described above, whenever they're allowed, and the strip always has two to eight pictures. When each is allowed is only tested.
- **Reopening gives back just the paintings and grooves that were kept, in their places,** with all the ink on the first picture. What's saved reads back as it was, unless it counts as damaged. It's only tested that your own work never counts as damaged, and is never mistaken for a new sheet.
- **Every change that you make to the strip, a painting or the grooves is marked for saving,** and neither the tour nor Skip marks anything.
- **Cut, Draw, Restore and Clear are only marked if they change what's kept,** in more than the order of the grooves. A stroke, Clear or Undo that isn't marked leaves the picture and its Undo history as they were. It's only tested which strokes touch the sheet, which pictures are bare, and that the page saves nothing that isn't marked.
- **A tab whose read the browser failed never saves.**
- **The grooves that are picked for a rust-colored mark** are just those of the new sheet whose wells aren't joined.
- **The drawing is told where each grain really is,** if it's in a queue, in a groove or settled.

The rules about travel and the tour are proved for each tick, which is a thirtieth of a second of the journey. It's only tested that passing time runs those ticks, and moves the ink in no other way. The proofs take each groove's length as given, and say nothing of the page's controls, how the browser stores a file or what's drawn. They don't rule out a crash, such as from an overflow, though no test has met one.

These are only tested:

- A new sheet's grooves connect all its wells, and a groove's length is measured along its line on the paper.
- A picture's grains are spread by its paint, and each is given to a well that's nearest, to within a millimeter.
- The knife cuts the grooves that it crosses and the one that it's pressed on, and no others.
- A stroke covers what the brush went over, to within half a millimeter, and later paint covers earlier. Hours of scribbling still dry quickly.
- Undo takes back the last stroke, clearing or gallery picture, and no more. The tour doesn't replace a painting that Undo brings back.
- The picture behind the ink gives way to the gallery's next, which lies at its place's end of the sheet. It does so once for each arrival, skipped or not.
- Within a second of Skip, even while the ink is paused, the picture has its own colors, and the arrowheads, the queues and the old picture are gone. The button is disabled while the ink rests or any is stranded, even with no GPU.
- Grains queue at narrow grooves, and keep their order. A wider groove or a longer queue lets more through.
- The page turns presses and drags into the right commands, and time into ticks. A context menu, a hidden tab, a resize or one of the strip's buttons ends a drag. The ink goes on after five seconds' rest, or two if it has just been laid, and paint dries.
- The page saves each change once it's finished, even in a hidden tab, and says when it can't save or read. A failed read is tested with a stand-in for the browser's answer. Damaged work is refused, older work opens as a strip of two, and a reopened groove has the length that it had.
- A grain that's waiting is shown where it lay. Unless its journey is skipped, a speck follows its grain without a jump, and keeps its color until it dries.
- If the browser takes the GPU away, the paintings and the ink's colors come back with it, even in a hidden tab.
- Everything else that's shown: the wash, the marks, the thumbnails and their drop, the ghost of the next picture, the one for tracing and the figures. The page's tests look for each in the picture or the text, at a few places. They use a software GPU, so the frame rate on a real one hasn't been measured.

## Where the brief is silent

- The cost is distance along grooves. A groove's width only sets how fast grains get through it, and a long queue presses more through. The short way between a well and its part of the picture is free.
- A grain that's in a groove counts as being at the well ahead of it. If that groove is cut, the grain still comes out at the far end.
- Ink that's cut off fills the nearest wells that it can reach, and the rest stays where it is.
- Skip leaves the cuts as they are. Prices keeps the skipped journey's map through the rest, as after any arrival. The specks fade in on the picture, as they do after Send.
- The knife cuts the groove that it's pressed on at once, so that one stays cut even if the drag is ended before the knife moves.
- A blank picture spreads the ink evenly over the sheet.
- Opening a picture to paint ends the journey, and lays all the ink straight on that picture. Sending lays it on the first.
- On the easel, the strip shows what Send will do: its arrows point forward, and the drop is on the second picture.
- After reopening, the gallery goes on from the last of its pictures that the strip shows, and never from before the sailboat. So in a reopened strip of eight with no painting, each gives way to itself.
- A grain keeps its color on the road, and takes the new picture's as it dries.
- The figures take the sheet to be 30 cm long. A new sheet suits the room beside the controls: it stands upright if that room is taller than it's wide when the page opens, and lies on its side otherwise.

## The code

It's all in site/src.

| | |
|-|-|
| rules/ | The proved rules, in whole numbers. routes.stet says what "cheapest" means, planner.stet finds it, plan.stet states the plan's rules, and traffic.stet moves the grains |
| paper/ | Where the wells and grooves are, and how they're cut and drawn |
| pictures/ | The strip, painting, the gallery, and sharing out the grains |
| world.stet | Ties those together, and states the rules that span them. errands.stet tells the GPU where each grain is |
| work.stet | What's kept between visits, and what counts as damaged. page/keeping.stet stores it, as one file in the browser |
| drawing/ | The shaders, starting from scene.stet |
| app.stet, page/ | The page and its controls |

The page uses Stet's look, icons, shortcuts, tooltips and extra/undo. It leaves extra/zoomable and extra/gestures, since a drag on the sheet belongs to the tool in hand and the whole sheet is always in view. It leaves extra/sortable, since pictures are moved by Earlier and Later, and a press on a thumbnail opens it. It leaves extra/data_table, since the tally is six labeled figures with nothing to sort or filter. It leaves widgets/toasts, since a message about saving has to go when a later save works and not before, and storage's slots and records, whose JSON would make a long painting slow to save.
