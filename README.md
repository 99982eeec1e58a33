# Downhill Without a Map

Parcels find their sinks with no routes at all. Every stop keeps a pile for each color, and every link carries whichever color's piles differ most between its ends. Piles spread everywhere at first, and then settle into translucent hills that slope down to the sinks. This is backpressure routing, written in Stet and drawn by WebGPU.

    stet run     # serves it at http://127.0.0.1:8080
    stet test    # runs the tests, some of them in Chromium
    stet prove   # proves the claims

## What you can do
- Start from one of five webs or a blank one. **Draw** links, **cut** them, place **sources** (suns) and **sinks** (wells), or **pour** a heap of parcels anywhere.
- **Take back** your last change to the web, with the button, Ctrl+Z or Cmd+Z.
- Slide the **hint of distance** up, and watch the hills shrink and the wandering drop, so long as the short way can carry everything. Change how fast the sources work, to overload a web.
- Read the **verdict** and the figures for the last minute, and see on the **chart** what each change did.
- **Look** at a link to see how it chooses, **follow a parcel** as it wanders, or press a color in the ledger to see its hill and its figures alone.
- Use any tool from the keyboard: Tab to the picture, move with the arrows, and press Space to tap, or hold it to drag.

Each bead is one parcel. A hill shows its piles' average over the last few seconds, with a step for each parcel of height. The wide bands show what a link has lately carried one way, less what it carried back.

## The rules
These are proved, in slope.stet, distance.stet, network.stet, traffic.stet, turns.stet, editing.stet, outline.stet, world.stet and tally.stet, and for the whole page in app.stet.
- **For every color, those made equal those delivered plus those still out,** on piles or on links. That holds through every edit too. "Start again" and choosing a web begin a new ledger.
- **Parcels leave only at a sink of their own color.** At every tick, each sink takes that whole pile and no other.
- **A link that's given its turn serves the color with the largest positive difference, counting the hint,** and takes one parcel from the higher end. A tick leaves a link empty only if there's no difference, or if no color with the largest one has a parcel at its higher end.
- **The steepest link goes first,** of those that are free and have a parcel to carry, going by the piles as they are at each turn.
- **A parcel moves on at every tick,** keeping its color and its way. After 21 to 27 ticks it lands on its color's pile at the other end, unless its link has been cut.
- **A crossing takes exactly 24 ticks,** unless in the tick that it starts, that link has landed a parcel of the same color that came the other way.
- **Tied colors have equal chances.** When several share the largest difference and each has a parcel to send, a throw of a twelve-sided die decides, and each of them wins on as many faces, whichever colors they are and whichever way they'd travel. Each turn has a throw of its own, and the link carries the color that won it.
- **With no hint, a parcel only sets out toward a smaller pile** of its color.
- **The hint goes by the fewest links to a sink of that color,** after any edits. It adds nothing where no such sink can be reached.
- **A hint doesn't make a link waste its turn** while a parcel could step onto a smaller pile that's nearer its sink.
- **Nothing else moves a parcel.** In a tick, a pile changes only by what lands, what sets out, what its sink takes, and one parcel at most from its source. Pouring only adds to a pile. Cutting a link puts its parcel back where it came from, and removing a stop cuts its links and hands all its piles to one other stop. Short of starting again, every other edit leaves each parcel where it is. Taking back only moves parcels by such cuts and removals.
- **If a stop has a link, removing it never puts a parcel on a stop that it wasn't linked to.** Taking back may remove several stops in turn, so it can move a parcel further. Removing any stop leaves every figure in the ledger as it was.
- **A tick only makes a parcel at a source of its color.**
- **No parcel is made on a pile of 55 or more, and no tool adds a stop to a web that has 160.**
- **A parcel that's due at a source is turned away if that pile has 55 or more,** and is made if it hasn't. Nothing else turns one away, and doing so changes no pile and nothing in the ledger.
- **Every pile is a queue.** A link takes the first parcel, and one that's made, lands, is put back or is handed on joins the back. It keeps the time that it was made, and only a landing adds a link to its count.
- **Each delivered parcel counts in exactly one trip,** which takes at least 21 ticks for each link that it crossed. A sink adds the time and links of each parcel that it takes to the totals, and nothing else adds to them.
- **Those asked for equal those turned away, plus those delivered, plus the change in those out,** in the last minute and in each step of the chart, for one color or for all. This proves that the figures add up. That they're the right figures, and that the average trips are right, is only tested.
- **The verdict is the first that fits** its figures. It never says that piles are growing unless more parcels are out than before.
- **A change is taken back whole or not at all.** The page keeps copies of the web, and taking back restores just the stops, places, links, sources and sinks of the latest copy. What comes back is empty. Restoring is refused only if it would leave parcels with no stop. That a copy is kept just before each change, and that the button and keys restore it, is only tested.
- **Taking back never alters the figures of a second that's over,** nor the ledger, the clock or the sliders.

The proofs bind code that's added later too. A new method of the network has to keep the ledger and the distances true, and can't move a parcel. Only the clock, the tools and taking back may call the methods that can. Once the page has opened, only starting again and choosing a web may call the functions that make a network. But nothing stops code from adding another such function, or from putting back an earlier network, as Undo does. The proofs are about calls that finish, and say nothing of speed.

These aren't proved, but are checked on every call:
- that a tool's edit names a stop or a link that exists
- that no count in the figures is below zero
- that no stop has moved since a copy of the web was kept

These are only tested:
- that the die is fair, and that equally steep links are equally likely to go first
- that the clock ticks at the chosen speed, and that sources make as many as their slider says
- which stop or link a tool acts on, and that a removed stop's piles go to the nearest of the stops that may take them
- that no link lies over another stop, that every stop is in sight, that the keys do what the pointer does, and that Undo brings a web back
- that once the sources stop, every parcel which can reach a sink is delivered in the end. While they run, a color that overloads a link can keep another off it for good
- that a parcel which is carried straight back does get each time from 21 to 27 ticks
- that the five webs come to deliver about as much as they make, that a hint cuts the wandering, and when a strong one helps or harms on Two roads
- that a tick's events tell what really happened, which the followed parcel, the currents and the ripples go by
- that the last minute and each step have the right counts and trips, for the right seconds and color, against a slow model that follows every parcel through random edits, and how averages are rounded
- that measuring never changes what any parcel does. The history can only read the network, and a link is proved to choose by its piles' sizes and the hint alone. That the dice fall as they did is tested against five runs that were recorded before anything was measured
- that a tap or a whole drag is one change and that the last 50 are kept, against a slow model that copies the network through random gestures. That also checks that taking back makes no parcel jump while links lead from it to a stop that stays
- whether a finger has tapped or dragged, against a slow model, in small and large windows
- that nothing is taken back during a drag
- when the browser asks before a reload, against a slow model of the webs that are showing and on offer
- what a step says was changed, how long a source is struck out, and what fits in the window
- the rules for the hills, below, most of them on generated webs and piles
- what the page says and draws, which includes a hill's step for each parcel, and the clean edge of a step on a tall, level hill

The tests' GPU is drawn in software, so the frame rate on a real one hasn't been measured.

## Whether the web keeps up
Times are the world's, at 60 ticks a second, whatever the speed.

- **Turned away.** When a source is due to make a parcel and its pile has 55 or more, that parcel is turned away. It's never made, and the ledger doesn't count it. Those *asked for* are those made, poured ones included, plus those turned away. Pouring turns none away. A source is struck out on the map for 3 seconds after turning one away.
- **A trip** runs from a parcel's making to its delivery, and has a time and a count of links crossed. Every pile is a queue, first in and first out. A parcel that a cut puts back joins the back of its pile, and that link isn't counted. A removed stop's parcels join the back of their new piles, in order. No edit restarts a trip.
- **The last minute's figures** are how many were asked for, delivered and turned away, and the average trip of those delivered, in seconds and in links. They cover the last 60 whole seconds, or all so far if fewer. An average has one decimal, or is a dash if none was delivered. An edit counts in the second of the tick that follows it.
- **The verdict** on that minute is the first of these that fits:
  1. "Turning parcels away", if any was.
  2. "Nothing is arriving", if none was delivered and some were out at its end.
  3. "Nothing to carry", if none was delivered.
  4. "Piles are growing", if fewer than nine tenths as many were delivered as asked for.
  5. "Keeping up".
- **The chart** shows the last five minutes in steps of 10 seconds. A step is marked if you changed the web, took a change back, poured or moved a slider in it. Choosing a step, by pointer, touch or keys, gives its own figures and what you changed, with only a slider's last value.
- While a color is pressed in the ledger, the figures, verdict and chart are that color's alone, for the past as well. Starting again or choosing a web begins a new history, and Undo brings the old one back with its web.
- At 1100 by 700, the sliders, verdict, figures, chart and followed parcel's report all show at once, and the ledger and the hills from the side are each one press away. At 390 by 800, the verdict and the hint's slider show along with the whole map.
- At every width from 390 up, with a touch screen or without, the tools and their advice stay clear of the panel, and the buttons for all six webs show whole. In a short window, the panel scrolls.
- On a phone, messages can cover controls until they go or are closed.

**One minute can't tell hills that are still building from an overload.** Both read "Piles are growing". Give it a few minutes, and see on the chart whether the deliveries climb to meet those asked for.

**A quiet, steady web sometimes reads "Piles are growing" by chance,** since a few parcels in a minute are enough to tip it. The Maze at 0.5 a second is one.

**Where the short way can't carry everything, a strong hint makes piles taller and trips slower,** since it holds parcels back from the long way. Two roads is the place to see it. After ten minutes from empty, no hint gives 28 out and 8.1 seconds a trip, and a hint of 2.0 gives 65 and 15.1.

## Taps and drags
- On the picture, **a finger that never gets more than 10 pixels from where it came down has tapped that place,** at any size of window. Until it goes further, Pour and Look stay on that place too.
- One that goes further has dragged, from that place and along all of its path, even if it comes back.
- A mouse, a pen or the keys have dragged once they've moved a tenth of a link's usual length.
- The chart is a slider, and follows a finger however little it moves.

## Taking back
- A *change* is one tap or one whole drag with Cut, Draw, Source or Sink that altered the web. Pouring and the sliders aren't changes here.
- Each press takes back the latest change that's left, for up to the last 50, paused or playing. There's no redo.
- **A change is taken back whole or not at all.** Afterward the stops, their places, the links, the sources and the sinks are just as they were before it. A stop or a link comes back empty.
- **Taking back never alters the figures of a second that's over.** The clock, the sliders and the chart's past aren't wound back. The step is marked "Took back 1 change", which doesn't also count as drawing, cutting or placing.
- With nothing to take back, or during a drag, the button is disabled and the keys do nothing.
- Starting again keeps the changes that can be taken back. Choosing a web begins with none, and the Undo that brings a web back brings them too.
- The button is in view at 1100 by 700 and at 390 by 800.

The parcels on what goes are dealt with by the rules for cutting.
- **Taking back is refused if it would leave parcels with no stop,** since none may be lost. That's the first change on a blank web, while any parcel is out. The page says so, and the change can still be taken back after starting again.
- A link that goes puts its parcel back where it came from. Stops go one at a time, as Cut removes them, beginning with those that are the most links from a stop that stays. So their parcels are handed along the links that were drawn, and don't jump a gap.
- If what goes has no link to the rest, its parcels gather at its stop that's nearest the rest. That one hands them to the nearest stop, and the page says how many.
- Parcels that taking back moves count no links for that, so their trips can look too short. They can also overfill a pile, and a source there turns parcels away until it's under 55 again.

A few smaller rules:
- A drag that's broken off, as by another tool or the limit on stops, is one change as far as it got.
- A link that goes by taking back leaves no scar.
- A web counts as changed while it differs from how it was built, or has a change to take back. So once all its changes are taken back, it gets no Undo when another is chosen.

## The hills
A hill shows only where there are parcels of its color, or lately were. Call a place and a stop *near* if they're within one and a half of the links that Draw lays in open ground. Going by the piles' recent averages:
- Where all the near stops are empty of a color, or no stop is near, no step of that color shows.
- No place stands more than one step above the tallest near pile of its color.
- One pile makes one hill, with its summit at that stop and no other humps or rings around it.
- A hill passes through the top of each of its piles, and is smooth and unbroken between neighboring stops.

Hills go by where the stops are, and not by the links. So one can lean across a cut as far as the next stop, and it dips to the ground along a link that's about three times the usual length.

## Where the brief was silent
- A color with no parcels can win a link, since the brief counts the hint, and a hint can raise an empty pile. The link then carries nothing. A tie goes to a color that has a parcel, and among those the chances are equal.
- A link carries one parcel at a time. When several want the same parcel, the steepest goes first, and the others then look again.
- A crossing takes 24 ticks. When a link carries a color straight back, it takes from 21 to 27, by chance. Otherwise a parcel could find the link that it needs busy at every landing, and never arrive.
- The hint adds nothing to a color whose sinks can't be reached. The hills on the map show the piles alone, and the chart from the side adds the hint.
- Cutting a link puts its parcel back where it came from.
- Removing a stop cuts its links, and hands its piles to the nearest of the stops that it was linked to. That one takes them all, even if it brings a pile over 55.
- A stop with no links hands its piles to the nearest stop, and if it held any parcels, the page says how many. The last stop can't be removed.
- A source turns parcels away, and pouring stops, while that pile has 55 parcels or more, whatever the hint. So a very long detour may go unused.
- A parcel that's being followed is still followed if its stop is removed. Its report gives the shortest way as it was when it set out, and says so, since an edit can change that.
- A poured parcel's trip begins at the last tick before the pour. An average's half is rounded up.
- The chart's steps count from the start of the history. After its 30 whole steps comes the one that's under way, drawn faintly, with its whole seconds so far. A change marks it at once, even while paused.
- A step's mark and its changes show whichever color is pressed, since colors share the links. The links that go with a removed stop don't count as cut, and a pour that adds nothing marks nothing.
- The first screen has had a head start of 20 seconds, which is in its history.
- A web can have 160 stops.
- A drawn web lasts until the page is closed. If a web has been changed, choosing another offers Undo for 30 seconds.
- **A reload never loses a changed web without asking first.** The browser asks while one is showing or any Undo is on offer, and at no other time.
- No link lies over a stop that it doesn't join. A line that would is laid by way of that stop, and a tap on a link means the nearest stop.
- A stop isn't put so near the picture's edge that a full pile would be cut off, and the picture backs away if the window leaves one there.

## The code
It's all in site/src.

| Part | Files |
|-|-|
| The rules | colors, parts, slope, network, distance, traffic, turns |
| The world, and what watches it | world, scenes, terrain, currents, journey, traces, profile, comparison |
| Measuring | tally, history, changes, wording |
| Editing | hand, editing, geometry, outline |
| Drawing | picture, lens, draw_hills, draw_links, draw_currents, draw_stops, overlay, marks |
| The page | app, session, toolbar, panel, minute, chart, ledger, side_view, follower, link_card, help, keys |

The page uses Stet's look, icons, data table, dialog, tabs, toasts, tooltips, shortcuts and list keys. Stet has no part for charts, so those are SVG. The last minute is five labeled numbers and not a data table, since it has no rows. The card for a link is a plain list and not a data table, since it's a diagram of arrows and bars that the pointer passes through. extra/gestures isn't used, since the whole web is always in view and every drag belongs to a tool.
