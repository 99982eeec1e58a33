# Reviews
The owner has settled every question in the two reviews of 2027-01-09, and the second's bug is fixed. README.md says what holds today.

## 2027-01-09, after "Take back my last change to the web"
**No bug found.**

### What I tried
- In Chromium, 1,320 random steps that mixed the mouse, two fingers, Space, the tools' keys, Ctrl+Z, pausing and starting again. Nothing panicked, the ledger balanced, and taking every change back left the web as it was built.
- Without the page, 28,800 random gestures and presses of Take back, on all six webs, upright and not, with four colors and a followed parcel. Each press gave back the earlier web, lost no parcel and altered no past figure. No link lay over a stop.
- The largest web, in Chromium: 160 stops and 430 links, overloaded for two minutes, and then 50 changes taken back.
- Taking a web back to blank and drawing again, holding Ctrl+Z down, and Ctrl+Z behind the help. That last does nothing, and nor do Ctrl+Shift+Z and Ctrl+Y.
- What's in view at 1100 by 700 and 390 by 800, with and without a touch screen.

I didn't try a real GPU, Safari or Firefox.

### For the owner to decide
1. **Should the first change on Blank be refused while parcels are out?** Choose Blank, tap once with Source, wait two seconds, and press Take back. It's refused, though the ticket says that it works paused or playing. "Start again" alone doesn't help, since the source soon makes another parcel. It takes Pause, Start again and Take back, as the page says.
2. **Should taking back a line put all its parcels on the stop where it began?** The page says nothing when it does, and the figures then show something that the web didn't do.
   - On Two roads, paused and empty with the sources at 0, draw a dead end of 5 links out from the sink, and pour 20 violet on its tip. Take it back, and play. All 20 are delivered at once, in 0.0 seconds and 0.0 links.
   - On the Maze, draw a dead end of 28 stops out from the source, and run ten minutes, to "Keeping up". Take it back. The source's pile goes over 55, and the verdict is "Turning parcels away" for about a minute and a half.
3. **Is it all right that one color can shut another out for good?** Draw three stops in a row: a coral source, a coral sink and a gold sink. Run 30 seconds at 3 a second, and pour 3 gold on the source. Ten minutes later, no gold has been delivered. They arrive once the sources are set to 0. The brief's rule calls for this, since coral always has the larger difference. But README.md said that every parcel which can reach a sink is delivered in the end, so I'm correcting that.
4. **Should messages cover the controls on a phone?** At 390 by 800, one Undo message covers the hint's slider for 30 seconds. Three of them cover Take back, with an Undo where that button was. Two refusals in a row cover Take back and most of the tools for a few seconds.

## 2027-01-09, a second review, of what the first left out
**One small bug, in the layout.** I found none in the routing, the figures or the editing.

### The bug
**In a window a little wider than 760, the row of tools lies over the panel.**
- **Input:** open the page at 768 by 760 with a touch screen. Nothing has to be pressed.
- **Right answer:** the tools stay under the picture, and the panel can be read. No owner would want one button on top of another, and this is the width of a tablet held upright.
- **What it did:** the tools run 83 pixels into the panel. Look covers part of "Follow a parcel", and the start of the line below it, where the parcel's report goes.
- **Other sizes:** with a touch screen, they run 51 pixels in at 800 by 600, over the chart's corner and "5 minutes ago", and 17 at 834 by 1112. They fit at 860. With a mouse, it's about 20 pixels at 768 and 9 at 780. In a tall window, such as 768 by 1024, they only cover an empty part of the panel.

### What I tried
- Without the page, the five webs for 40 minutes each at five hints, and lines of up to 120 stops for an hour.
- 6,000 random lines, rings, stars and trees with the sources off, some with colors that have no sink. Every parcel that could reach a sink got there, the slowest in 12 minutes.
- In Chromium, windows from 50 by 50 to 3000 by 530, tablets, and turning a phone round. Losing the GPU and hiding the tab for ten minutes, both in the middle of a drag on an overloaded Ring.
- Ctrl+Z and P with the focus on a slider, the chart, a tab and the ledger, and P after the focused button was disabled or had gone. Pressing a color while the ledger changes.
- The Look card, the hills from the side, the followed parcel's report, and the README's gaps about long detours and colors with no parcels.

I didn't try a real GPU, Safari or Firefox, or a context menu that opens during a drag, as a Mac's Ctrl+click would.

### For the owner to decide
1. **Should the browser ask before a reload while Undo is on offer?** Draw a web on Blank, choose the Maze, and reload while "Your web was replaced" shows. It doesn't ask, and the drawn web is gone. It does ask while that web is showing.
2. **Should a quiet, steady web say "Piles are growing"?** On the Maze, set the sources to 0.5, and run 20 minutes. Over the next 30, those out stayed between 41 and 59, and went from 51 to 49. But 100 of 360 looks at the verdict said "Piles are growing". That follows the rule of nine tenths, since three or four parcels in 30 tip it. The help only warns of hills that are still building.
3. **Should the page say that a strong hint can make things worse?** The help says that with a hint "fewer parcels have to lie around", and the README says to watch the hills shrink.
   - On Two roads after ten minutes, no hint gives 28 out and 8.1 seconds a trip. A hint of 2.0 gives 65 out and 15.1 seconds.
   - Draw a loop of 63 stops, put a source next to its sink, and run 30 minutes at 4 a second. With no hint it's "Keeping up". At 2.0 it's "Turning parcels away", 79 of 225 in the last minute. This is the README's very long detour, and the page doesn't explain it.
4. **Should "The shortest way" say that it's from when the parcel set out?** On the Maze with a hint of 1.0, follow a parcel, pause, and place an aqua sink three links from the source. The report ends as "Delivered after crossing 3 links in 1.2 seconds. The shortest way was 16."
5. **Should a finger be allowed to move more in a tap?** At 390 by 800 on Two roads, tap the sink with Cut. If the finger slides 3 pixels, the stop is removed. If it slides 4, the stop stays, and one of its links is cut.
