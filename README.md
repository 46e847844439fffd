# Ink by the Cheapest Road

This is a web page for people who like doodling. You paint pictures, and a hundred thousand grains of ink turn each one into the next. The grains travel a web of grooves between 384 wells, by the least total distance that the grooves allow. You can cut grooves or draw new ones, and watch the ink find another way.

You need Stet to run it, and a browser that has WebGPU.

    stet run     # serves the page at http://127.0.0.1:8080
    stet prove   # proves the rules, in about a minute
    stet test    # runs the tests, in about 15 minutes, since many draw the page in Chromium

## Try it

1. Run `stet run`, and open http://127.0.0.1:8080 in a wide window. You'll see a koi, which after two seconds starts to flow into a plum tree.
2. Press *Paint first* and then *Clear*, and drag a stroke down the left of the sheet. The indigo paint dries into grains.
3. Press *Paint second*, *Clear* and the vermilion ink, and drag a stroke down the right.
4. Press *Send the ink*. The grains lie on your first stroke, and set out two seconds later. Blue arrowheads show their plan, blots swell where they queue, and *Still to travel* counts down.
5. Press *Pause*, and click a groove that has arrowheads. That cuts it, and leaves a rust-colored mark. The arrowheads take another road, and *Still to travel* goes up by the length of the detour.
6. Press *Pause* again. The grains settle on your second stroke and turn vermilion, leaving a gray wash behind them, until *Settled* reads 100,000. Your pictures and the cut will still be there if you reload.

## What's proved, and what's only tested

It's proved that no grain is ever added or lost, that no plan is cheaper, and that the ink makes the whole picture if the grooves connect all the wells. What the page draws, and what its controls do, is only tested.

In the rules below, each one that **begins in bold is proved,** for any grooves, any pictures and any cuts or turns along the way. The others are only tested.

Travel is proved for each tick, which is a thirtieth of a second, and it's only tested that passing time runs those ticks and moves the ink in no other way. The proofs take each groove's length as given, and say nothing of the page's controls, how the browser stores a file or what's drawn. They don't rule out a crash, such as from an overflow, though no test has met one. The page's tests look at a few places in the picture, with a software GPU, so the frame rate on a real one hasn't been measured.

## The grains and their plan

The cost of a plan is distance along grooves. The short way between a well and its part of the picture is free, and a grain that's in a groove counts as being at the well ahead of it.

- **No grain is added or lost.** There are always 100,000, and each is in exactly one place: waiting on the old picture, in a queue, in a groove or settled.
- **No cheaper plan exists between the wells.** At every moment, no other way of using the grooves delivers as much ink for less distance than what's left of the plan.
- **The grains travel just the distance that was planned,** if the journey is left alone. Any that were in a groove when the plan was made finish that groove, even if it's been cut. Still to travel falls by just as much as the grains move.
- **The plan never sends grains both ways along one groove.** Nor do grains ever meet head on between two wells, even after the plan has changed.
- **The ink never jams.** A plan is always found, and if it's left alone it's carried out to the end, though cuts may leave some ink stranded.
- **Each well ends with exactly its share of the picture, if the grooves connect them all.** If they don't, ink is only stranded where it has no road to a well that's short.
- Ink that's cut off fills the nearest wells that it can reach, and the rest stays where it is.
- A picture's grains are spread by its paint, or evenly over the sheet if it's blank. Each is given to a well that's nearest, to within a millimeter.
- Grains queue at narrow grooves, and keep their order. A groove's width only sets how fast they get through, and a longer queue presses more through.

## Grooves

- **The plan uses the grooves that you've left on the sheet,** with their widths, and no grain moves by an older plan.
- **Only Cut, Draw and Restore change the grooves.** Cut only takes grooves away. Draw leaves one wide groove between its two wells, and changes no other. Restore brings back a new sheet's grooves.
- **The grooves that are picked for a rust-colored mark** are just those of the new sheet whose wells aren't joined.
- The knife at once cuts the groove that it's pressed on, and then those that it crosses, and no others. Draw joins any well to any other. The plan changes straight away.
- A new sheet's grooves connect all its wells. A groove's length is measured along its line, on a sheet that's taken to be 30 cm long.

## The tour

The ink tours a strip of pictures, in which the first comes after the last, and you can Pause or Hurry it. Pictures that you haven't painted come from a gallery of eight.

- **Left alone, the ink visits every picture in order.** It leaves one only after all 100,000 grains have settled on it and rested there, so the tour waits for stranded ink.
- **In a journey, only Turn back and Send change the tour's direction.** Turn back reverses it, and heads for the neighboring picture that way. Send starts it forward from the first picture.
- **The tour never changes a painting,** nor any picture but the one behind the ink, and that only once every grain has settled.
- At each arrival, the picture behind the ink gives way to the gallery's next, unless it's a painting.
- The ink rests for five seconds, or for two if it has just been laid on a picture, as it is by Send.
- Gallery pictures are laid toward one end of the sheet in odd places and the other in even ones, and stay where they lie if they're moved.

## Skip

- **Skip ends one journey at most, and the tour then goes where it would have gone.** All 100,000 grains settle on the picture that they were heading for, and begin their rest. It does nothing if they had all settled already, a picture is on the easel, or the grooves strand any grain, even from a cut in the same frame. Otherwise it always works, even on a parted web. It never changes a painting, the strip's order, a groove or the wash.
- **Skip never takes ink where it has no road.** Each part of the web that cuts have closed off has just as many grains afterward, though Skip lays the picture afresh and doesn't follow each grain.
- It's like any other arrival, so Prices keeps the journey's map through the rest. Within a second, even while the ink is paused, the picture has faded in with its own colors, and the arrowheads, the queues and the old picture are gone.
- Its button is disabled whenever it would do nothing, even with no GPU, and the easel doesn't have it.

## Painting

Pressing a thumbnail opens that picture on the easel, where you can paint it in five inks. That ends the journey, and lays all the ink straight on the picture.

- **The picture that you open stays on the easel** until you open another, rearrange the strip or send the ink.
- **Painting changes only the picture that's open,** and so never its copy.
- A picture is a painting once you've painted on it or cleared it, until you undo that or take another from the gallery. One that Undo brings back is a painting again.
- A stroke does nothing until its brush touches the sheet, and then counts even if it's the eraser on bare paper. Clear does nothing to a bare picture, which is one that's been added or cleared and has no stroke.
- A stroke covers what the brush went over, to within half a millimeter, and later paint covers earlier. Even hours of scribbling dry quickly.
- Undo takes back the last stroke, clearing or gallery picture, and no more. It goes back 50 changes to each picture, and never changes the strip. There's no Redo, and no Undo for Cut, Draw or Restore.
- The picture before the open one shows faintly, for tracing.

## The strip

- **Rearranging does just what you ask, and the strip always has two to eight pictures.** Add puts a cleared picture after the open one, and Copy puts a copy there, which counts as a painting. Earlier and Later move the open one, and only Remove takes a picture away. None of them alters a picture or its Undo history, which goes with it.
- **Put back returns removed pictures one at a time, latest first.** It remembers the last eight, and returns each only once, just as it was and to the place that it had.
- When each of those six is allowed is only tested. Put back needs room in the strip, so a removed picture is out of reach once the strip and the pictures that are waiting to come back before it number eight. At most six can come back in a row.

## Saving

The browser keeps the strip's length and order, each painting, and the grooves with their widths. It doesn't keep the journey, its direction, the wash, Undo's history, removed pictures or the picture that Gallery brought.

- **Every change is marked for saving,** if you make it to the strip, a painting or the grooves. A stroke, Clear or Undo that isn't marked leaves the picture and its Undo history as they were.
- **Cut, Draw, Restore and Clear are marked only if they change what's kept,** in more than the order of the grooves. Neither the tour nor Skip marks anything.
- Gallery and the strip's six buttons are always marked, and a stroke that stays in the margin never is.
- The page saves within a second of your finishing a marked change, even in a hidden tab. It saves nothing else, so a tab that's only watched never saves.
- If saving fails, what was kept before stays, and the page says so until a later change is saved.
- **Reopening gives back just the paintings and grooves that were kept, in their places,** with all the ink on the first picture. What's saved reads back as it was, unless it counts as damaged.
- Your own work never counts as damaged, and is never mistaken for a new sheet. It reopens as after Send, on the sheet that it was made on, whose grooves have the same lengths. Work from before there was a strip opens as a strip of two.
- An unpainted picture in the nth place reopens as the gallery's nth. The gallery goes on from the last of those, and never from before the sailboat, so in a reopened strip of eight with no painting each gives way to itself.
- With two pictures, no painting and the grooves as new, you get a new sheet. It stands upright if the room beside the controls is taller than it's wide when the page opens, and lies on its side otherwise.
- If what was kept is damaged, as a strip of under two or over eight is, the page opens as on a first visit. It says so, and leaves that untouched, until the next change.
- **A tab whose read the browser failed never saves.**
- Such a tab opens as on a first visit, and says that it won't save until it's reloaded. That's tested with a stand-in for the browser's answer.

Saving has these limits:

- Of two tabs, the one that was changed last is kept, whole. Their work isn't merged, an open tab doesn't show what another has saved, and nothing warns before one replaces the other's.
- Gallery and Clear don't ask first, so after a reload the painting that they replaced is gone.
- Each save writes the whole strip, so hours of scribbling on any of its pictures make it slower.
- Damage that leaves the kept file's form intact, such as one changed bit, can go unnoticed. A painting may then reopen altered or blank, with no message.

## What's shown, and the controls

- **The drawing is told where each grain really is,** if it's in a queue, in a groove or settled.
- A grain that's waiting is shown where it lay. Unless its journey is skipped, a speck follows its grain without a jump, keeps its color on the road, and takes the new picture's as it dries. Ink that's laid on a picture fades in.
- The next picture shows as a ghost. Pointing at a groove tells how many grains have still to enter it, and Prices draws the contour map that shows why no plan is cheaper.
- The strip's arrows show the tour's direction, and a drop marks the picture that the ink is heading for or will leave for next. On the easel they show what Send will do, which is to go forward to the second picture.
- A button's tooltip gives its key, and a key that's held acts once.
- A drag is ended by a context menu, hiding the tab, one of the strip's buttons, or a change in the size of the window or of the sheet in it. What was cut or painted stays, and an unfinished Draw draws nothing.
- If the browser takes the GPU away, the paintings and the ink's colors come back with it, even in a hidden tab.

The page has these limits:

- While there's no GPU, the tools work unseen and their changes are saved. The Undo button doesn't keep up meanwhile, though Ctrl+Z works.
- The sheet doesn't zoom. In a pinch the first finger holds the tool, so it can cut grooves.
- On an upright phone the controls move when the easel opens, so a double tap on a thumbnail can press another button. At 320 px wide the journey's buttons scroll sideways, and a small wide window leaves the sheet almost no room.
- In a high-contrast mode, the inks can't be told apart and the tally's bar vanishes.
- The buttons and sliders work by keyboard, but cutting, drawing, painting and pointing at a groove need a pointer. The letter keys do nothing on a layout such as Russian.

## The code

It's all in site/src, where the tests of x.stet are in x.tests.

| Where | What's there |
|-|-|
| rules/ | The plan and the traffic, in whole numbers. routes.stet says what "cheapest" means, planner.stet finds it, plan.stet states the plan's rules, and traffic.stet moves the grains |
| paper/ | Where the wells and grooves are, and how they're cut and drawn |
| pictures/ | The strip, painting, the gallery, and sharing out the grains |
| world.stet | Ties those together. promises.stet has the rules for its commands, under the words that they have above, and errands.stet tells the GPU where each grain is |
| work.stet | What's kept between visits, and what counts as damaged |
| drawing/ | The shaders, starting from scene.stet |
| app.stet, page/ | The page. Buttons and keys (actions.stet) and drags (pointer.stet) leave commands in inbox.stet. At each turn app.stet hands those to the world, keeping.stet saves it, display.stet draws it and shown.stet tells the views |
| page_tests/ | The page's tests, in a file for each subject. app.tests follows the steps under Try it |
| testing/ | The helpers and fixtures that tests share |

The page uses Stet's look, icons, shortcuts, tooltips and extra/undo. It leaves these parts:

- extra/zoomable and extra/gestures, since a drag on the sheet belongs to the tool in hand and the whole sheet is always in view.
- extra/sortable, since pictures are moved by Earlier and Later, and a press on a thumbnail opens it.
- extra/data_table, since the tally is six labeled figures with nothing to sort or filter.
- widgets/toasts, since a message about saving has to go when a later save works and not before.
- Storage's slots and records, whose JSON would make a long painting slow to save.
