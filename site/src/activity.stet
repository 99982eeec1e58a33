// What a person did in one step of the chart: the edits, the pours and the sliders. An edit is
// found by comparing the web before and after.
import ./colors { Color, Counts, no_counts }
import ./outline { Outline }
import ./slope { Hint }
import ./traffic { Supply }
import ./wording { per_link, per_second }

// A slider has only its last value.
pub data Activity {
  stops_added: Size = 0,
  stops_removed: Size = 0,
  links_drawn: Size = 0,
  links_cut: Size = 0,
  sources_placed: Size = 0,
  sinks_placed: Size = 0,
  made_plain: Size = 0,
  taken_back: Size = 0,
  poured: Counts = no_counts,
  hint: Hint? = none,
  supply: Supply? = none,
}

pub fn Activity.is_empty(self) -> Bool { self == Activity {} }

// The links that go with a removed stop don't count as cut.
pub fn Activity.add_edit(edit self, before: Outline, after: Outline) {
  if before == after { return }
  @stops_added += after.stops.count((id, _) => not before.stops.has(id))
  @stops_removed += before.stops.count((id, _) => not after.stops.has(id))

  @links_drawn += after.links.count(link => not before.links.has(link))
  @links_cut += before.links.count(
    ((a, b)) => not after.links.has((a, b)) and after.stops.has(a) and after.stops.has(b)
  )

  for id, site in after.stops {
    if site.role == (before.stops.get(id)?.role else :plain) { continue }
    match site.role {
      :source(_) => @sources_placed += 1
      :sink(_) => @sinks_placed += 1
      :plain => @made_plain += 1
    }
  }
}

// A few words for each kind of thing that was done, such as "Cut 2 links".
pub fn Activity.phrases(self) -> List<Text> {
  counted = [
    (@stops_added, "Added {@stops_added.with_noun("stop", "stops")}"),
    (@stops_removed, "Removed {@stops_removed.with_noun("stop", "stops")}"),
    (@links_drawn, "Drew {@links_drawn.with_noun("link", "links")}"),
    (@links_cut, "Cut {@links_cut.with_noun("link", "links")}"),
    (@sources_placed, "Placed {@sources_placed.with_noun("source", "sources")}"),
    (@sinks_placed, "Placed {@sinks_placed.with_noun("sink", "sinks")}"),
    (@made_plain, "Made {@made_plain.with_noun("stop", "stops")} plain"),
    (@taken_back, "Took back {@taken_back.with_noun("change", "changes")}"),
  ]
  var found = counted.filter(((count, _)) => count > 0).map(((_, phrase)) => phrase)

  heaps = Color.all
    .filter(color => @poured[Int(color)] > 0)
    .map(color => "{@poured[Int(color)]} {color.name}")
  if not heaps.is_empty() { found.push("Poured {heaps.join(", ")}") }
  if @hint is some(hint) { found.push("Hint {per_link(hint)}") }
  if @supply is some(supply) { found.push("Sources {per_second(supply)} a second") }
  found
}
