# Reviews

## 2027-01-09, after "Take back my last change to the web"
**No bug found.**

### What I tried
- In Chromium, 1,320 random steps that mixed the mouse, two fingers, Space, the tools' keys, Ctrl+Z, pausing and starting again. Nothing panicked, the ledger balanced, and taking every change back left the web as it was built.
- Without the page, 28,800 random gestures and presses of Take back, on all six webs, upright and not, with four colors and a followed parcel. Each press gave back the earlier web, lost no parcel and altered no past figure. No link lay over a stop.
- The largest web, in Chromium: 160 stops and 430 links, overloaded for two minutes, and then 50 changes taken back.
- Taking a web back to blank and drawing again, holding Ctrl+Z down, and Ctrl+Z behind the help. That last does nothing, and nor do Ctrl+Shift+Z and Ctrl+Y.
- What's in view at 1100 by 700 and 390 by 800, with and without a touch screen.

I didn't try a real GPU, Safari or Firefox.

### For the owner to decide
1. **Should the first change on Blank be refused while parcels are out?** Choose Blank, tap once with Source, wait two seconds, and press Take back. It's refused, though the ticket says that it works paused or playing. "Start again" alone doesn't help, since the source soon makes another parcel. It takes Pause, Start again and Take back, as the page says.
2. **Should taking back a line put all its parcels on the stop where it began?** The page says nothing when it does, and the figures then show something that the web didn't do.
   - On Two roads, paused and empty with the sources at 0, draw a dead end of 5 links out from the sink, and pour 20 violet on its tip. Take it back, and play. All 20 are delivered at once, in 0.0 seconds and 0.0 links.
   - On the Maze, draw a dead end of 28 stops out from the source, and run ten minutes, to "Keeping up". Take it back. The source's pile goes over 55, and the verdict is "Turning parcels away" for about a minute and a half.
3. **Is it all right that one color can shut another out for good?** Draw three stops in a row: a coral source, a coral sink and a gold sink. Run 30 seconds at 3 a second, and pour 3 gold on the source. Ten minutes later, no gold has been delivered. They arrive once the sources are set to 0. The brief's rule calls for this, since coral always has the larger difference. But README.md said that every parcel which can reach a sink is delivered in the end, so I'm correcting that.
4. **Should messages cover the controls on a phone?** At 390 by 800, one Undo message covers the hint's slider for 30 seconds. Three of them cover Take back, with an Undo where that button was. Two refusals in a row cover Take back and most of the tools for a few seconds.
