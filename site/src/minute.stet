// The verdict on the last minute, and its figures.
import ./session
import ./wording { average_trip }

live minute = session.world.history.last_minute(session.focus)

pub view Verdict() {
  live verdict = @minute.verdict()

  <section class="verdict">
    <strong class="status {@verdict.tone}" role="status">{@verdict.label}</strong>
    if session.focus is some(color) {
      <span class="ink-{color.name}">
        <span class="swatch"></span>" {color.label}, last minute"
      </span>
    } else {
      <span>"Last minute"</span>
    }
  </section>
}

pub view LastMinute() {
  live trip = average_trip(@minute)

  <dl class="figures">
    <Figure name="asked for" value={@minute.asked.with_commas()}/>
    <Figure name="delivered" value={@minute.delivered.with_commas()}/>
    <Figure name="turned away" value={@minute.turned_away.with_commas()}/>
    <Figure name="seconds a trip" value={@trip.0}/>
    <Figure name="links a trip" value={@trip.1}/>
  </dl>
}

view Figure(name: Str, value: Str) {
  <div><dt>{name}</dt><dd>{value}</dd></div>
}
