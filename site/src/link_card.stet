// The card that shows how the link that's being looked at makes its choice.
import ./comparison { Row, compare }
import ./session
import ./wording { in_parcels }

pub view LinkCard() {
  live link = session.hand.watched_link(session.world.network)

  if @link is some(link) {
    seen = compare(session.world.network, link)
    at = session.world.network.stops[link.a].at

    // The card keeps to the far corner, so that it doesn't cover its link.
    <div class="link-card" class.right={at.x < 0} class.low={at.y < 0}>
      <h2>
        if session.world.network.hint == 0 { "Piles at each end" } else { "Piles plus the hint" }
        <span>"Difference"</span>
      </h2>
      <ul>
        for row in seen.rows { <Heights row={row}/> }
      </ul>
      <p>{seen.summary}</p>
    </div>
  }
}

view Heights(row: Row) {
  <li class="ink-{row.color.name}" class.steepest={row.is_steepest}>
    <span class="name">"{row.color.label} "</span>
    <span>"{in_parcels(row.left)} "</span>
    <span>
      if row.left > row.right { "→ " } else if row.left < row.right { "← " } else { "= " }
    </span>
    <span>"{in_parcels(row.right)} "</span>
    <span class="gauge"><span style.width="{min(row.difference() * 2, 100)}%"></span></span>
    <span>{in_parcels(row.difference())}</span>
  </li>
}
