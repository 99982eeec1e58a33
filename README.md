# Downhill Without a Map

This page shows a learner how parcels can find their destinations with no routes at all, which is called backpressure routing. You draw a web, send colored parcels through it, and see how it copes when you cut it or overload it. It's written in Stet, and drawn by WebGPU.

A *web* is made of *stops* that are joined by *links*. A *source* (a sun) makes parcels of one color, and a *sink* (a well) takes them. Every stop keeps a *pile* for each color, and every link carries whichever color's piles differ most between its ends. So the piles spread everywhere at first, and then settle into translucent *hills* that slope down to the sinks.

A parcel's *trip* runs from its making to its delivery. The *hint* raises each pile a little for every link between it and its nearest sink, so that parcels wander less. The *ledger* counts each color's parcels that were made, were delivered and are still *out*.

## Try it
Type this in the project's folder, and open http://127.0.0.1:8080 in a browser that has WebGPU.

    stet run

1. Press **Two roads**, and then **Fast**. Each violet bead is a parcel, and a hill rises around the sun until both roads are in use. After a minute, the verdict in the panel says "Keeping up".
2. You're already holding **Cut**, so click the middle of a link on the short road. The long road can't carry everything, and a minute later the sun is struck out and the verdict says "Turning parcels away".
3. Press **Take back**, and the link returns. A minute later, the verdict says "Keeping up" again.
4. Press **Pause**, and then **Start again** (the circling arrow). Slide **Hint of distance** all the way up, and press **Follow a parcel** and then **Play**. The parcel goes straight to the well, and the panel says "Delivered after crossing 5 links in 2.0 seconds. When it set out, the shortest way was 5."

There are five webs and a blank one. You can also **Draw** links, place a **Source** or a **Sink**, **Pour** a heap of parcels, **Look** at how a link chooses, and change how fast the sources work. To use a tool from the keyboard, Tab to the picture, move with the arrows, and press Space to tap, or hold it to drag.

## What is proved, and what is only tested
It's proved that every parcel is accounted for, that parcels leave only at a sink of their color, that links choose as they should, and that the figures add up. What the page says and draws, and what a tap or a drag means, are only tested. Each subject below lists its proved rules apart from its tested ones.

    stet prove   # proves the claims
    stet test    # runs the tests, some of them in Chromium

The proofs are about calls that finish, and say nothing of speed. They bind code that's added later too. A new method of the network has to keep the ledger and the distances true, and can't move a parcel. Only the clock, the tools and taking back may call the methods that can. Once the page has opened, only starting again and choosing a web may call the functions that make a network. But nothing stops code from adding another such function, or from putting back an earlier network, as Undo does.

Three things aren't proved, but are checked on every call: that an edit names a stop or a link that exists, that no count in the figures is below zero, and that no stop has moved since a copy of the web was kept for taking back.

## The rules
Times are the world's, at 60 *ticks* a second, whatever the speed.

### Parcels
These are proved:
- For every color, those made equal those delivered plus those still out, on piles or on links. That holds through every edit.
- Parcels leave only at a sink of their own color. At every tick, each sink takes that whole pile and no other.
- A tick only makes a parcel at a source of its color, and nothing makes one on a pile of 55 or more, whatever the hint. A parcel that's due at a source with such a pile is *turned away*, and any other that's due is made. Nothing else turns one away, not even pouring, and doing so changes no pile and nothing in the ledger.
- Every pile is a queue. A link takes the first parcel, and one that's made, lands, is put back or is handed on joins the back. It keeps the time that it was made, and only a landing adds a link to its trip.
- A link carries one parcel at a time, which moves on at every tick and keeps its color and its way. Unless the link is cut, it lands at the other end after exactly 24 ticks. The exception is a parcel that sets out in the tick that its link landed one of the same color from the other way, which takes from 21 to 27.
- Nothing else moves a parcel. In a tick, a pile changes only by what lands, what sets out, what its sink takes, and one parcel at most from its source. Pouring only adds to a pile. Short of starting again, the only edits that move a parcel are cutting a link and removing a stop.

These are only tested:
- The clock ticks at the chosen speed, and sources make as many as their slider says.
- Chance gives each time from 21 to 27 ticks. Without it, a parcel could find the link that it needs busy at every landing, and never arrive.
- Once the sources stop, every parcel that can reach a sink is delivered in the end. The five webs come to deliver about as much as they make.

### How a link chooses
These are proved:
- A link that's given its turn serves the color with the largest positive difference, counting the hint, and takes one parcel from the higher end. A hint can raise an empty pile, so a color with no parcels can win, and the link then carries nothing. A tick leaves a link empty only for that reason, or because there's no difference.
- A tie goes to a color that has a parcel to send. Among those, a throw of a twelve-sided die decides, and each wins on as many faces, whichever colors they are and whichever way they'd travel. Each turn has a throw of its own, and the link carries the color that won it.
- The steepest link goes first, of those that are free and have a parcel to carry. The others then look again at the piles as they are.
- With no hint, a parcel only sets out toward a smaller pile of its color.
- The hint goes by the fewest links to a sink of that color, after any edits. It adds nothing where no such sink can be reached.
- A hint doesn't make a link waste its turn while a parcel could step onto a smaller pile that's nearer its sink.

It's only tested that the die is fair, that equally steep links are equally likely to go first, and that a hint cuts the wandering.

### Editing
These are proved:
- Cutting a link puts its parcel back where it came from.
- Removing a stop cuts its links, and hands all its piles, in order, to one other stop, even if that brings a pile over 55. If it had a link, no parcel goes to a stop that it wasn't linked to. The ledger stays as it was.
- No tool adds a stop to a web that has 160.

These are only tested:
- A removed stop's piles go to the nearest of the stops that it was linked to. If it had no links, they go to the nearest stop, and the page says how many parcels moved, if any did. The last stop can't be removed.
- A tool acts on the stop or the link that it's aimed at, and the keys do what the pointer does.
- No link lies over a stop that it doesn't join. A line that would is laid by way of that stop, and a tap on a link means the nearest stop, except with Cut and Look.
- A stop isn't put so near the picture's edge that a full pile would be cut off, and the picture backs away if the window leaves one there.
- A finger that never gets more than 10 pixels from where it came down has tapped that place, at any size of window. Until it goes further, Pour and Look stay on that place too. One that goes further has dragged, from that place and along all of its path, even if it comes back.
- A mouse, a pen or the keys have dragged once they've moved a tenth of a link's usual length.
- While Cut, Draw or Pour is down, a second finger does nothing. With Source, Sink or Look, each finger acts.

### Taking back
A *change* is one tap or one whole drag with Cut, Draw, Source or Sink that altered the web. Pouring and the sliders aren't changes. The page keeps a copy of the web from before each one.

These are proved:
- A change is taken back whole or not at all. The stops, their places, the links, the sources and the sinks become just those of the latest copy, and what comes back is empty.
- Parcels on what goes are only moved by cutting links and removing stops.
- Taking back is refused just if it would leave parcels with no stop.
- It never alters the figures of a second that's over, nor the ledger, the clock or the sliders.

These are only tested:
- Each press of Take back, Ctrl+Z or Cmd+Z takes back the latest change that's left, for up to the last 50, paused or playing. There's no redo. With nothing to take back, or during a drag, the button is disabled and the keys do nothing.
- A drag that's broken off, as by another tool or the limit on stops, is one change as far as it got.
- The change that's refused is the first on a blank web, while any parcel is out. The page says so, and it can be taken back after starting again.
- Stops go one at a time, beginning with those that are the most links from a stop that stays. So a parcel may be handed on several times, but along the links that were drawn, and not across a gap.
- If what goes has no link to the rest, its parcels gather at its stop that's nearest the rest. That one hands them to the nearest stop, and the page says how many.
- A link that goes by taking back leaves no scar.

### Starting again, choosing a web and Undo
These are only tested:
- Starting again and choosing a web each begin a new ledger and a new history. Starting again keeps the changes that can be taken back, and a web that's chosen has none.
- Choosing a web or a speed ends a pause. Choosing a web lets go of the ledger's color, and keeps the speed and the tool, except that Blank picks up Draw.
- A web counts as changed while it differs from how it was built, or has a change to take back. Choosing another then offers Undo for 30 seconds, which brings it back with its history and its changes.
- A drawn web lasts until the page is closed. The browser asks before a reload while a changed web is showing or any Undo is on offer, and at no other time.

### Whether the web keeps up
Those *asked for* are the parcels that were made, poured ones included, plus those turned away.

These are proved:
- Each delivered parcel counts in exactly one trip, which takes at least 21 ticks for each link that it crossed. A sink adds the time and links of each parcel that it takes to the totals, and nothing else adds to them.
- Those asked for equal those turned away, plus those delivered, plus the change in those out. That holds in the last minute and in each step of the chart, for one color or for all.
- The *verdict* is the first of these that fits its figures, and never says that piles are growing unless more parcels are out than before.
  1. It's "Turning parcels away" if any was.
  2. It's "Nothing is arriving" if none was delivered and some were out at the end.
  3. It's "Nothing to carry" if none was delivered.
  4. It's "Piles are growing" if fewer than nine tenths as many were delivered as asked for.
  5. Otherwise it's "Keeping up".

So the figures are proved to add up, but that they're the right ones is only tested, as are these:
- The last minute's figures, which the verdict goes by, are how many were asked for, delivered and turned away, and the average trip of those delivered, in seconds and in links. They cover the last 60 whole seconds, or all so far if fewer. The first screen's head start of 20 seconds is in its history.
- An average has one decimal, with a half rounded up, or is a dash if none was delivered.
- An edit counts in the second of the tick that follows it, and a poured parcel's trip begins at the last tick before the pour.
- The chart shows the last five minutes in *steps* of 10 seconds, counted from the start of the history. After its 30 whole steps comes the one that's under way, drawn faintly, with its whole seconds so far.
- A step is marked at once, even while paused, if you changed the web, took a change back, poured or moved a slider in it. A pour that adds nothing marks nothing.
- Choosing a step, by pointer, touch or keys, gives its own figures and what you did, with only a slider's last value. The links that go with a removed stop don't count as cut, and "Took back 1 change" doesn't also count as drawing, cutting or placing.
- While a color is pressed in the ledger, the hill, figures, verdict and chart are that color's alone, for the past as well. A step's mark and what you did show for any color, since colors share the links. Using Source, Sink or Pour with another color shows them all again.
- Measuring never changes what any parcel does. The history can only read the network, and a link is proved to choose by its piles' sizes and the hint alone, but that the dice fall the same way is only tested.

### The picture and the page
These are only tested:
- Each bead is one parcel. The wide bands show what a link has lately carried one way, less what it carried back. A source is struck out for 3 seconds after it turns a parcel away.
- A parcel that's being followed stays followed if its stop is removed. Its report gives the shortest way as it was when it set out, and says so. That parcel, the bands and the ripples go by a tick's events, which tell what really happened.
- A hill shows its piles' averages over the last few seconds, with a step for each parcel of height, and a clean edge to that step even where it's tall and level. Hills on the map show the piles alone, and the view from the side adds the hint.
- A hill passes through the top of each of its piles, and is smooth and unbroken between neighboring stops. One pile makes one hill, with its summit at that stop and no other humps or rings around it.
- A stop is *near* a place if it's within one and a half of the links that Draw lays in open ground. No place stands more than one step above the tallest near pile of its color, and no step shows where no near stop has, or lately had, that color.
- At 1100 by 700, the sliders, verdict, figures, chart and followed parcel's report all show at once, and the ledger and the view from the side are each one press away. At 390 by 800, the verdict and the hint's slider show along with the whole map. Take back is in view at both sizes.
- At every width from 390 up, with a touch screen or without, the tools and their advice stay clear of the panel, and the buttons for all six webs show whole. In a short window, the panel scrolls.

## Known limits
- One minute can't tell hills that are still building from an overload, and both read "Piles are growing". Give it a few minutes, and see on the chart whether the deliveries climb to meet those asked for.
- A quiet, steady web sometimes reads "Piles are growing" by chance, since a few parcels in a minute are enough to tip it. The Maze at 0.5 a second is one.
- Where the short way can't carry everything, a strong hint makes piles taller and trips slower, since it holds parcels back from the long way. After ten minutes from empty on Two roads, no hint gives 28 out and 8.1 seconds a trip, and a hint of 2.0 gives 65 and 15.1.
- A very long detour may go unused, since a source's pile stops at 55.
- While the sources run, a color that overloads a link can keep another off it for good.
- Parcels that taking back moves count no links for that, so their trips can look too short. They can also overfill a source's pile.
- Hills go by where the stops are, and not by the links. So one can lean across a cut as far as the next stop, and it dips to the ground along a link that's about three times the usual length.
- The chart is a slider, and follows a finger however little it moves, so a tap that slides can choose the next step.
- On a phone, messages can cover controls until they go or are closed.
- The tests run in Chromium, on a GPU that's drawn in software. The frame rate on a real one hasn't been measured, and nobody has tried a real touch screen, a pen, Safari or Firefox.

## The code
It's all in site/src. The claims stand beside the code that they're about, and those on the whole page are in app.stet.

| Part | Files |
|-|-|
| The rules | colors, parts, slope, network, distance, events, traffic, turns |
| The world, and what watches it | world, scenes, terrain, currents, journey, traces, profile, comparison |
| Measuring | tally, history, activity, wording |
| Editing | hand (a press, from start to end), editing, geometry, outline |
| Drawing | picture, lens, draw_hills, draw_links, draw_currents, draw_stops, overlay, marks |
| The page | app, session, pointer, keys, toolbar, panel, minute, chart, ledger, side_view, follower, link_card, help |

A module's tests are in the .tests file of its name. A subject that spans several modules has a file of its own: tools, fingers, taking_back, taking_back_page, undo, layout, and readme for the example above. What they share is in helpers/. Slow models check the figures (in history.tests), taking back, a finger's taps and drags, and when a reload asks. The hills are tested on generated webs and piles.

The page uses Stet's look, icons, data table, dialog, tabs, toasts, tooltips, shortcuts and list keys. Stet has no part for charts, so those are SVG. The last minute is five labeled numbers and not a data table, since it has no rows. The card for a link is a plain list and not a data table, since it's a diagram of arrows and bars that the pointer passes through. extra/gestures isn't used, since the whole web is always in view and every drag belongs to a tool.
