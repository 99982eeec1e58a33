// Taking back and leaving, as a person does them on the page.
import random
import test_tabs { BrowserTab, css, wait }
import ./helpers/reading { Figures, changed, figures, last_minute, number, verdict }
import ./helpers/using { choose_paused, drag, open_page, point_at }
import ./helpers/webs { middle_of_link }

with test_tabs

// The page only offers Undo for a web that isn't as it was built, so this ends a test that expects
// one that is. Any earlier offer is left to run out first.
fn replace_web_expecting_no_undo(tab: BrowserTab) {
  wait(31s)
  tab.click("Blank")
  expect not tab.is_visible("Undo")
}

test "a cut bridge comes back, the last minute stays as it was, and the web recovers" {
  set_time_limit(240s)

  tab = open_page()
  tab.click("Bridges")
  tab.click("Fast")
  wait(48s)
  drag(tab, [vec2(4, -60), vec2(4, -25)])
  wait(24s)
  tab.click("Pause")
  before = last_minute(tab)
  expect number(before[1]) < 320

  tab.click("Take back")
  wait(1s)
  expect last_minute(tab) == before and changed(tab) == "Took back 1 change"
  tab.click("Play")
  wait(24s)
  expect number(last_minute(tab)[1]) > 350 and verdict(tab) == "Keeping up"
  expect tab.count(css(".column .mark")) == 2
}

test "a tap and a whole drag are one change each, for the button and for the keys" {
  set_time_limit(120s)

  tab = open_page()
  choose_paused(tab, :meadow)
  expect tab.is_disabled("Take back")
  drag(tab, [vec2(-25, 45), vec2(-25, 30), vec2(-25, 15)])
  expect changed(tab) == "Cut 3 links"
  tapped = middle_of_link(:meadow, 0)
  drag(tab, [tapped])
  expect changed(tab) == "Cut 4 links"

  tab.click("Take back")
  expect not tab.is_disabled("Take back")

  // The second press has nothing to take back.
  shortcut = each("ctrl+z", "meta+z")
  for _ in 0..2 { tab.press(shortcut) }
  expect tab.is_disabled("Take back") and changed(tab) == "Cut 4 links · Took back 2 changes"
  replace_web_expecting_no_undo(tab)
}

test "a removed sink comes back with its links, and parcels find the shortest way to it" {
  set_time_limit(120s)

  tab = open_page()
  choose_paused(tab, :roads)
  tab.type("Hint of distance", "10")
  drag(tab, [webs.place_of(:roads, :sink(:violet))])
  expect changed(tab) == "Removed 1 stop · Hint 1.0"
  for button in ["Take back", "Play", "Follow a parcel"] { tab.click(button) }
  wait(10s)
  report = tab.texts(css(".follower p"))[0]
  expect report.starts_with("Delivered after")
    and report.ends_with("When it set out, the shortest way was 5.")
  replace_web_expecting_no_undo(tab)
}

test "a long line is taken back whole, and the blank page can be drawn on again" {
  set_time_limit(120s)

  tab = open_page()
  choose_paused(tab, :blank)
  line = [vec2(-60, 0), vec2(-20, 0), vec2(20, 0), vec2(59, 0)]
  drag(tab, line)
  for (tool, at) in [("Source", line[0]), ("Sink", line[3])] {
    tab.click(tool)
    drag(tab, [at])
  }

  for _ in 0..3 { tab.click("Take back") }
  expect tab.is_disabled("Take back")

  // The keys still work, though the button that had the focus is disabled.
  for key in ["r", "2"] { tab.press(key) }
  drag(tab, line)
  expect changed(tab) == "Added 9 stops · Drew 8 links"
}

test "a miss, a pour, a slider and starting again aren't changes, and aren't wound back" {
  set_time_limit(120s)

  tab = open_page()
  choose_paused(tab, :maze)
  drag(tab, [middle_of_link(:maze, 0)])
  drag(tab, [vec2(0, 60)])
  tab.click("Pour")
  drag(tab, [webs.place_of(:maze, :source(:aqua))])
  tab.type("Hint of distance", "5")
  expect changed(tab) == "Cut 1 link · Poured 1 violet · Hint 0.5"
  tab.click("Start again")

  if each(true, false) {
    tab.click("Take back")
  } else {
    tab.press_in("Hint of distance", "ctrl+z")
  }

  expect tab.is_disabled("Take back") and tab.texts(css("#hint-value")) == ["0.5 a link"]
  replace_web_expecting_no_undo(tab)
}

test "a web that's chosen has nothing to take back, and Undo brings back the old one's changes" {
  set_time_limit(120s)

  tab = open_page()
  choose_paused(tab, :ring)
  drag(tab, [middle_of_link(:ring, 0)])
  tab.click("Maze")
  expect tab.is_disabled("Take back")
  for button in ["Undo", "Take back"] { tab.click(button) }
  expect tab.texts(css(".scenes [aria-pressed=true]")) == ["Ring"]
  replace_web_expecting_no_undo(tab)
}

test "nothing is taken back during a drag, with any tool" {
  set_time_limit(240s)

  tab = open_page()
  choose_paused(tab, :roads)
  drag(tab, [middle_of_link(:roads, 0)])
  tab.click(each(Tool.all).label)
  point_at(tab, vec2(0, 0))
  tab.pointer_down()
  point_at(tab, vec2(0, 20))
  tab.press("ctrl+z")
  expect tab.is_disabled("Take back")
  tab.pointer_up()
  expect not tab.is_disabled("Take back") and not changed(tab).contains("Took back")
}

test "a drag that's broken off by another tool is one change" {
  set_time_limit(120s)

  tab = open_page()
  choose_paused(tab, :blank)
  point_at(tab, vec2(0, 0))
  tab.pointer_down()
  for x in [20, 40] { point_at(tab, vec2(F32(x), 0)) }
  tab.press("1")
  tab.pointer_up()
  tab.click("Take back")
  expect tab.is_disabled("Take back")
  replace_web_expecting_no_undo(tab)
}

test "the person is told when parcels have to jump, and when they'd have nowhere to go" {
  set_time_limit(120s)

  tab = open_page()
  choose_paused(tab, :blank)
  for y in [0, 40] { drag(tab, [vec2(0, F32(y)), vec2(29, F32(y))]) }
  tab.click("Pour")
  for x in [0, 29] { drag(tab, [vec2(F32(x), 40)]) }
  tab.click("Take back")
  expect tab.is_visible(
    "It had no links to the rest, so its 2 parcels were moved to the nearest stop."
  )

  tab.click("Take back")
  expect tab.is_visible(
    "That would leave no stop for the parcels. Pause and start again, then take it back."
  )
  expect changed(tab).contains("Took back 1 change")
  tab.click("Ledger")
  expect figures(tab, :violet) == Figures { made: 2, delivered: 0, out: 2 }

  for button in ["Start again", "Take back"] { tab.click(button) }
  expect tab.is_disabled("Take back")
  replace_web_expecting_no_undo(tab)
}

// ## Leaving

fn reload_asks(tab: BrowserTab) -> Bool {
  before = tab.browser_messages()
  tab.reload()
  tab.browser_messages() == before + ["Leave site?"]
}

fn count_offers(tab: BrowserTab) -> Int { tab.count(css(".toast button", text: "Undo")) }

test "a reload asks while Undo is on offer, and not once that has run out or been closed" {
  set_time_limit(120s)

  tab = open_page()
  choose_paused(tab, :blank)
  drag(tab, [vec2(0, 0), vec2(44, 0)])
  tab.click("Maze")
  expect count_offers(tab) == 1
  offer = each("showing", "run out", "closed")
  if offer == "run out" { wait(31s) }
  if offer == "closed" { tab.click("Dismiss") }
  expect reload_asks(tab) == (offer == "showing")
}

test "a reload asks until the last of two offers has run out" {
  set_time_limit(120s)

  tab = open_page()
  choose_paused(tab, :meadow)
  for (scene, next, time) in [(Scene.meadow, "Ring", 20s), (Scene.ring, "Maze", 15s)] {
    drag(tab, [middle_of_link(scene, 0)])
    tab.click(next)
    wait(time)
  }

  expect count_offers(tab) == 1
  is_late = each(false, true)
  if is_late { wait(20s) }
  expect reload_asks(tab) == not is_late
}

test "a reload doesn't ask after a web that was only watched is replaced" {
  tab = open_page()
  wait(5s)
  tab.click("Maze")
  expect not reload_asks(tab)
}

// A slow model of the webs that a person could lose, each as its number of changes.
data Offer { changes: Int, seconds_left: Int = 30 }
data Webs { showing: Int = 0, offers: List<Offer> = [] }

fn Webs.show(edit self, changes: Int) {
  if @showing > 0 { @offers.push(Offer { changes: @showing }) }
  @showing = changes
}

type Move = change | take_back | start_again | choose | undo | close | wait

fn make_move(tab: BrowserTab, edit webs: Webs, move: Move, edit rng: random.Rng) {
  match move {
    :change => {
      tab.click("Sink")
      drag(tab, [vec2(0, 0)])
      webs.showing += 1
    }
    :take_back => {
      tab.press("ctrl+z")
      webs.showing = max(webs.showing - 1, 0)
    }
    :start_again => tab.click("Start again")
    :choose => {
      tab.click(Scene.all[rng.below(Scene.all.size)].label)
      webs.show(0)
    }
    :undo | :close => {
      if webs.offers.is_empty() { return }
      index = rng.below(webs.offers.size)
      offer = webs.offers.remove(index)
      toast = ".toast:nth-child({index + 1} of .toast)"
      if move == :undo {
        tab.click(css("{toast} button", text: "Undo"))
        webs.show(offer.changes)
      } else {
        tab.click(css("{toast} [aria-label=Dismiss]"))
      }
    }
    :wait => {
      // A message stays for as long as the pointer or the focus is on it.
      tab.click("Look")
      wait(16s)
      for edit offer in webs.offers { offer.seconds_left -= 16 }
      webs.offers.retain(offer => offer.seconds_left > 0)
    }
  }
}

test "whatever came before, a reload asks just if a changed web is showing or on offer" {
  set_time_limit(240s)

  tab = open_page()
  var rng = random.new(each(1..=4))
  for _ in 0..6 {
    var webs = Webs {}

    // Each round begins with up to three offers.
    for _ in 0..rng.below(4) {
      for move in [Move.change, :choose] { make_move(tab, edit webs, move, edit rng) }
    }

    for _ in 0..rng.below(7) {
      make_move(tab, edit webs, Move.all[rng.below(Move.all.size)], edit rng)
      expect count_offers(tab) == webs.offers.size
    }

    expect reload_asks(tab) == (webs.showing > 0 or not webs.offers.is_empty())
  }
}

test "a web is still offered back if it has a change that's too old to take back" {
  set_time_limit(240s)

  tab = open_page(size: (1100, 700))
  for button in ["Ring", "Pause", "Sink"] { tab.click(button) }
  taps = each(50, 51)
  for _ in 0..taps { drag(tab, [vec2(0, 0)]) }
  for _ in 0..50 { tab.click("Take back") }
  expect tab.is_disabled("Take back")
  tab.click("Maze")
  expect tab.is_visible("Undo") == (taps == 51)
}

// The speed and the tool that are chosen, if the world is playing.
fn playing_with(tab: BrowserTab) -> List<Text> {
  expect tab.is_visible("Pause")
  tab.texts(css(":is([aria-label=Speed], .tools) [aria-pressed=true]"))
}

test "choosing a web plays it, shows every color, and keeps the speed and the tool, except on Blank" {
  tab = open_page(size: (1100, 700))
  for button in ["Ledger", "Fast", "Pour", "Gold", "Pause"] { tab.click(button) }
  expect tab.texts(css(".ledger [aria-pressed=true]")) == ["Gold"]
  tab.click("Ring")
  expect playing_with(tab) == ["Fast", "Pour"]
    and tab.count(css(".ledger [aria-pressed=true]")) == 0

  for button in ["Pause", "Blank"] { tab.click(button) }
  expect playing_with(tab) == ["Fast", "Draw"]
  for button in ["Pause", "Slow"] { tab.click(button) }
  expect playing_with(tab) == ["Slow", "Draw"]
}

test "a color stays pressed in the ledger until another color is added to the web" {
  set_time_limit(120s)

  tab = open_page(size: (1100, 700))
  for button in ["Pause", "Ledger", "Gold", "Pour", "Add gold"] { tab.click(button) }
  drag(tab, [vec2(0, 0)])
  tab.click("Cut")
  drag(tab, [middle_of_link(:meadow, 0)])
  expect tab.texts(css(".verdict > span")) == ["Gold, last minute"]

  for button in ["Pour", "Add violet"] { tab.click(button) }
  expect tab.texts(css(".verdict > span")) == ["Gold, last minute"]
  drag(tab, [vec2(0, 0)])
  expect tab.texts(css(".verdict > span")) == ["Last minute"]
}
