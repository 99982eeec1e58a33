// What a person has changed, which is found by comparing the web before and after.
import ./colors { Color, Counts, no_counts }
import ./network { Network }
import ./parts { Role, StopId }
import ./slope { Hint, parcel_height }
import ./traffic { Supply }
import ./wording { one_decimal }

// A web without its parcels. A stop never moves, so its id stands for its place.
pub type Outline { roles: Map<StopId, Role>, links: List<(StopId, StopId)> }

pub fn Outline.of(network: Network) -> Outline {
  Outline {
    roles: Map.of_pairs(network.stops.map((id, stop) => (id, stop.role))),
    links: network.links.map(link => (link.a, link.b)),
  }
}

// A slider has only its last value.
pub data Changes {
  stops_added: Size = 0,
  stops_removed: Size = 0,
  links_drawn: Size = 0,
  links_cut: Size = 0,
  sources_placed: Size = 0,
  sinks_placed: Size = 0,
  made_plain: Size = 0,
  poured: Counts = no_counts,
  hint: Hint? = none,
  supply: Supply? = none,
}

pub fn Changes.is_empty(self) -> Bool { self == Changes {} }

// The links that go with a removed stop don't count as cut.
pub fn Changes.add_edit(edit self, before: Outline, after: Outline) {
  if before == after { return }
  @stops_added += after.roles.count((id, _) => not before.roles.has(id))
  @stops_removed += before.roles.count((id, _) => not after.roles.has(id))

  (had, has) = (Set.of(before.links), Set.of(after.links))
  @links_drawn += after.links.count(link => not had.has(link))
  @links_cut += before.links.count(
    ((a, b)) => not has.has((a, b)) and after.roles.has(a) and after.roles.has(b)
  )

  for id, role in after.roles {
    if role == (before.roles.get(id) else :plain) { continue }
    match role {
      :source(_) => @sources_placed += 1
      :sink(_) => @sinks_placed += 1
      :plain => @made_plain += 1
    }
  }
}

// A few words for each kind of change, such as "Cut 2 links".
pub fn Changes.phrases(self) -> List<Text> {
  counted = [
    (@stops_added, "Added {@stops_added.with_noun("stop", "stops")}"),
    (@stops_removed, "Removed {@stops_removed.with_noun("stop", "stops")}"),
    (@links_drawn, "Drew {@links_drawn.with_noun("link", "links")}"),
    (@links_cut, "Cut {@links_cut.with_noun("link", "links")}"),
    (@sources_placed, "Placed {@sources_placed.with_noun("source", "sources")}"),
    (@sinks_placed, "Placed {@sinks_placed.with_noun("sink", "sinks")}"),
    (@made_plain, "Made {@made_plain.with_noun("stop", "stops")} plain"),
  ]
  var found = counted.filter(((count, _)) => count > 0).map(((_, phrase)) => phrase)

  heaps = Color.all
    .filter(color => @poured[Int(color)] > 0)
    .map(color => "{@poured[Int(color)]} {color.name}")
  if not heaps.is_empty() { found.push("Poured {heaps.join(", ")}") }
  if @hint is some(hint) { found.push("Hint {one_decimal(hint, parcel_height)}") }
  if @supply is some(supply) { found.push("Sources {one_decimal(supply, 60)} a second") }
  found
}
