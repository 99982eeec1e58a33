# Downhill Without a Map

Parcels find their sinks with no routes at all. Every stop keeps a pile for each color, and every link carries whichever color's piles differ most between its ends. Piles spread everywhere at first, and then settle into translucent hills that slope down to the sinks. This is backpressure routing, written in Stet and drawn by WebGPU.

    stet run     # serves it at http://127.0.0.1:8080
    stet test    # runs the tests, some of them in Chromium
    stet prove   # proves the claims

## What you can do
- Start from one of five webs or a blank one. **Draw** links, **cut** them, place **sources** (suns) and **sinks** (wells), or **pour** a heap of parcels anywhere.
- Slide the **hint of distance** up, and watch the hills shrink and the wandering drop. Change how fast the sources work, to overload a web.
- **Look** at a link to see how it chooses, **follow a parcel** as it wanders, or press a color in the ledger to see its hill alone.

Each bead is one parcel. A hill shows its piles' average over the last few seconds, with a step for each parcel of height. The wide bands show what a link has lately carried one way, less what it carried back.

## The rules
These are proved, in site/src/slope.stet and site/src/network.stet. Nothing else can move a parcel.
- **For every color, those made equal those delivered plus those still out,** on piles or on links. That holds through every edit too. "Start again" and choosing a web begin a new ledger.
- **Parcels leave only at a sink of their own color,** which takes that whole pile and no other.
- **A link that's given its turn serves the color with the largest positive difference, counting the hint,** and takes one parcel from the higher end. It takes nothing only if there's no difference, or if no color with the largest one has a parcel at its higher end. After 24 ticks of crossing, the parcel lands on its color's pile at the other end.
- **Tied colors have equal chances.** When several share the largest difference and each has a parcel to send, a throw of a twelve-sided die decides, and each of them wins on as many faces, whichever colors they are and whichever way they'd travel.
- **With no hint, a parcel only sets out toward a smaller pile** of its color.
- **A hint doesn't make a link waste its turn** while a parcel could step onto a smaller pile that's nearer its sink, provided that neighbors' distances differ by one at most.

These are only tested:
- that each tick moves every parcel on, empties every sink and gives every free link its turn
- that each link's turn goes by a fair throw of the die, made afresh
- that the hint goes by the true number of links to the nearest sink, after any edits
- that the five webs come to deliver about as much as they make, and that a hint cuts the wandering
- the rules for the hills, below, most of them on generated webs and piles
- the tools, the followed parcel, and what the page says and draws

The tests' GPU is drawn in software, so the frame rate on a real one hasn't been measured.

## The hills
A hill shows only where there are parcels of its color, or lately were. Call a place and a stop *near* if they're within one and a half of the links that Draw lays in open ground. Going by the piles' recent averages:
- Where all the near stops are empty of a color, or no stop is near, no step of that color shows.
- No place stands more than one step above the tallest near pile of its color.
- One pile makes one hill, with its summit at that stop and no other humps or rings around it.
- A hill passes through the top of each of its piles, and is smooth and unbroken between neighboring stops.

Hills go by where the stops are, and not by the links. So one can lean across a cut as far as the next stop, and it dips to the ground along a link that's about three times the usual length.

## Where the brief was silent
- A hint can raise an empty pile. If that color has the largest difference, the link still serves it, and so carries nothing. A tie goes to a color that has a parcel, and among those the chances are equal.
- A link carries one parcel at a time. When several want the same parcel, the steepest goes first.
- The hint has no effect on a color whose sinks can't be reached. The hills on the map show the piles alone, and the chart from the side adds the hint.
- Cutting a link puts its parcel back where it came from. Removing a stop hands its piles to the nearest stop, so the last stop can't be removed.
- A source waits, and pouring stops, while that pile has 55 parcels or more. A web can have 160 stops.

## The code
It's all in site/src.

| Part | Files |
|-|-|
| The rules | colors, parts, slope, network, distance, traffic |
| The world, and what watches it | world, scenes, terrain, currents, wandering, journey, traces, profile, comparison |
| Editing | hand, editing, geometry |
| Drawing | picture, lens, draw_hills, draw_links, draw_currents, draw_stops, overlay, marks |
| The page | app, session, toolbar, panel, ledger, side_view, follower, link_card, help, keys |

The page uses Stet's look, icons, data table, dialog, toasts, tooltips and shortcuts. The card for a link is a plain list and not a data table, since it's a diagram of arrows and bars that the pointer passes through. extra/gestures isn't used, since the whole web is always in view and every drag belongs to a tool.
