// A web that's been changed isn't lost: Undo offers it back, and the browser asks before a reload.
import random
import shading { vec2 }
import test_tabs { BrowserTab, css, wait }
import ./helpers/using { choose_paused, drag, open_page }
import ./helpers/webs { middle_of_link }
import ./scenes { Scene }

with test_tabs

// A blank web, on which three links have been drawn to a sink.
fn open_own_web() -> BrowserTab {
  tab = open_page()
  tab.click("Blank")
  drag(tab, [vec2(0, 0), vec2(44, 0)])
  tab.click("Sink")
  drag(tab, [vec2(0, 0)])
  tab.click("Hills")
  tab
}

fn shows_own_web(tab: BrowserTab) -> Bool {
  wait(250ms)
  tab.texts(css(".axis span")) == ["3 links away", "sink"]
}

test "a web that was drawn can be brought back after another is chosen" {
  set_time_limit(120s)

  tab = open_own_web()
  tab.click("Blank")
  tab.click("Maze")
  expect not shows_own_web(tab)
  tab.click("Undo")
  expect shows_own_web(tab) and tab.texts(css(".scenes [aria-pressed=true]")) == ["Blank"]
}

// Going by Tab finds a control that's added later too.
test "whatever control is pressed, a web that was drawn stays, or Undo brings it back" {
  set_time_limit(240s)

  tab = open_own_web()
  tab.focus("Meadow")
  var replaced = 0
  for _ in 0..40 {
    // The second press turns a switch back, and Escape closes a dialog. The picture and Take back
    // are there to change the web.
    if not tab.is_focused(css("canvas")) and not tab.is_focused("Take back") {
      for key in ["enter", "enter", "escape"] { tab.press(key) }
    }

    if not shows_own_web(tab) {
      replaced += 1
      for key in ["f8", "enter"] { tab.press(key) }
      expect shows_own_web(tab)
    }

    if tab.is_focused("Follow a parcel") { break }
    tab.press("tab")
  }

  expect replaced == 6 and tab.is_focused("Follow a parcel")

  // That left out the controls that the hills were hiding.
  for detail in ["Chart", "Ledger"] {
    tab.click(detail)
    for _ in 0..10 {
      if tab.is_focused("Follow a parcel") { break }
      for key in ["enter", "enter", "escape", "tab"] { tab.press(key) }
    }

    expect tab.is_focused("Follow a parcel")
    tab.click("Hills")
    expect shows_own_web(tab)
  }
}

test "Undo offers back the web that it replaces, and a web that wasn't changed goes quietly" {
  set_time_limit(120s)

  tab = open_own_web()
  tab.click("Blank")
  drag(tab, [vec2(0, 0)])
  tab.click("Undo")
  wait(1s)
  expect shows_own_web(tab)
  tab.click("Undo")
  wait(1s)
  expect not shows_own_web(tab)

  tab.click("Ring")
  wait(1m)
  tab.click("Maze")
  expect not tab.is_visible("Undo")
  tab.reload()
  expect tab.browser_messages().is_empty()
}

test "a web is still offered back if it has a change that's too old to take back" {
  set_time_limit(240s)

  tab = open_page(size: (1100, 700))
  for button in ["Ring", "Pause", "Sink"] { tab.click(button) }
  taps = each(50, 51)
  for _ in 0..taps { drag(tab, [vec2(0, 0)]) }
  for _ in 0..50 { tab.click("Take back") }
  expect tab.is_disabled("Take back")
  tab.click("Maze")
  expect tab.is_visible("Undo") == (taps == 51)
}

// ## Reloading

fn reload_asks(tab: BrowserTab) -> Bool {
  before = tab.browser_messages()
  tab.reload()
  tab.browser_messages() == before + ["Leave site?"]
}

fn count_offers(tab: BrowserTab) -> Int { tab.count(css(".toast button", text: "Undo")) }

test "the browser asks before a reload loses a web that was drawn" {
  set_time_limit(120s)

  tab = open_own_web()
  tab.reload()
  expect tab.browser_messages() == ["Leave site?"]
}

test "a reload asks while Undo is on offer, and not once that has run out or been closed" {
  set_time_limit(120s)

  tab = open_page()
  choose_paused(tab, :blank)
  drag(tab, [vec2(0, 0), vec2(44, 0)])
  tab.click("Maze")
  expect count_offers(tab) == 1
  offer = each("showing", "run out", "closed")
  if offer == "run out" { wait(31s) }
  if offer == "closed" { tab.click("Dismiss") }
  expect reload_asks(tab) == (offer == "showing")
}

test "a reload asks until the last of two offers has run out" {
  set_time_limit(120s)

  tab = open_page()
  choose_paused(tab, :meadow)
  for (scene, next, time) in [(Scene.meadow, "Ring", 20s), (Scene.ring, "Maze", 15s)] {
    drag(tab, [middle_of_link(scene, 0)])
    tab.click(next)
    wait(time)
  }

  expect count_offers(tab) == 1
  is_late = each(false, true)
  if is_late { wait(20s) }
  expect reload_asks(tab) == not is_late
}

test "a reload doesn't ask after a web that was only watched is replaced" {
  tab = open_page()
  wait(5s)
  tab.click("Maze")
  expect not reload_asks(tab)
}

// A slow model of the webs that a person could lose, each as its number of changes.
data Offer { changes: Int, seconds_left: Int = 30 }
data Webs { showing: Int = 0, offers: List<Offer> = [] }

fn Webs.show(edit self, changes: Int) {
  if @showing > 0 { @offers.push(Offer { changes: @showing }) }
  @showing = changes
}

type Move = change | take_back | start_again | choose | undo | close | wait

fn make_move(tab: BrowserTab, edit webs: Webs, move: Move, edit rng: random.Rng) {
  match move {
    :change => {
      tab.click("Sink")
      drag(tab, [vec2(0, 0)])
      webs.showing += 1
    }
    :take_back => {
      tab.press("ctrl+z")
      webs.showing = max(webs.showing - 1, 0)
    }
    :start_again => tab.click("Start again")
    :choose => {
      tab.click(Scene.all[rng.below(Scene.all.size)].label)
      webs.show(0)
    }
    :undo | :close => {
      if webs.offers.is_empty() { return }
      index = rng.below(webs.offers.size)
      offer = webs.offers.remove(index)
      toast = ".toast:nth-child({index + 1} of .toast)"
      if move == :undo {
        tab.click(css("{toast} button", text: "Undo"))
        webs.show(offer.changes)
      } else {
        tab.click(css("{toast} [aria-label=Dismiss]"))
      }
    }
    :wait => {
      // A message stays for as long as the pointer or the focus is on it.
      tab.click("Look")
      wait(16s)
      for edit offer in webs.offers { offer.seconds_left -= 16 }
      webs.offers.retain(offer => offer.seconds_left > 0)
    }
  }
}

test "whatever came before, a reload asks just if a changed web is showing or on offer" {
  set_time_limit(240s)

  tab = open_page()
  var rng = random.new(each(1..=4))
  for _ in 0..6 {
    var webs = Webs {}

    // Each round begins with up to three offers.
    for _ in 0..rng.below(4) {
      for move in [Move.change, :choose] { make_move(tab, edit webs, move, edit rng) }
    }

    for _ in 0..rng.below(7) {
      make_move(tab, edit webs, Move.all[rng.below(Move.all.size)], edit rng)
      expect count_offers(tab) == webs.offers.size
    }

    expect reload_asks(tab) == (webs.showing > 0 or not webs.offers.is_empty())
  }
}
