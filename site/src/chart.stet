// The chart of the last five minutes. Its counts are above and its trips below, and now is on the
// right.
import widgets/list_keys
import ./history { Step, step_seconds, whole_steps }
import ./session
import ./traffic { ticks_per_second }
import ./wording { average_trip }

const width = 296.0
const height = 140.0

// The last slot is for the step that's under way.
const slot = width / F64(whole_steps + 1)

// A band of the chart, in which `ceiling` is the value at its top.
data Band { top: F64, bottom: F64, ceiling: Int }

fn Band.y(self, value: F64) -> F64 { @bottom - (@bottom - @top) * value / F64(@ceiling) }

live steps = session.world.history.steps(session.focus)
live first_slot = session.world.history.latest_step() - whole_steps
live chosen = @steps.find_where(step => step.number == session.chosen_step)

fn left_of(step: Step) -> F64 { F64(step.number - @first_slot) * slot }

pub view Chart() {
  live counts = Band {
    top: 14.0,
    bottom: 76.0,
    ceiling: ceiling(
      @steps.map(step => F64(max(step.tally.asked, step.tally.delivered + step.tally.turned_away)))
    ),
  }

  live trips = Band { top: 94.0, bottom: 128.0, ceiling: ceiling(@steps.filter_map(trip_seconds)) }

  <div class="chart">
    <ul class="legend">
      <li class="asked">"asked for"</li>
      <li class="delivered">"delivered"</li>
      <li class="turned-away">"turned away"</li>
      <li class="mark">"change"</li>
    </ul>
    <svg
      viewBox="0 0 {width} {height}"
      role="slider"
      tabindex="0"
      aria-label="Step of the last five minutes"
      aria-valuemin="0"
      aria-valuemax={max(@steps.size - 1, 0)}
      aria-valuenow={@chosen else 0}
      aria-valuetext={
        if @chosen is some(at) {
          "{span(@steps[at])}. {figures(@steps[at])} {changed(@steps[at])}"
        } else {
          "None chosen"
        }
      }
      on.pointerdown={point(event)}
      on.pointermove={if event.touch or event.pressure > 0.0 { point(event) }}
      on.keydown={press(event)}
    >
      <Scale band={@counts} label="Parcels in each {step_seconds} seconds" unit=""/>
      <Scale band={@trips} label="Average trip" unit=" seconds"/>
      for step in @steps {
        <Column step={step} counts={@counts} trips={@trips}/>
      }
    </svg>
    <p class="axis"><span>"5 minutes ago"</span><span>"now"</span></p>
    <p class="step">
      if @chosen is some(at) {
        <strong>"{span(@steps[at])}. "</strong>
        <span class="counts">"{figures(@steps[at])} "</span>
        <span class="changed">{changed(@steps[at])}</span>
      } else if @steps.is_empty() {
        "The chart fills in as the world runs."
      } else {
        "Choose a step to see its figures, and what you changed in it."
      }
    </p>
  </div>
}

view Scale(band: Band, label: Str, unit: Str) {
  <g class="scale">
    <text x="0" y={band.top - 3.0}>{label}</text>
    <text x={width} y={band.top - 3.0} text-anchor="end">
      "up to {band.ceiling.with_commas()}{unit}"
    </text>
    <path d="M0 {band.top}H{width}M0 {band.bottom}H{width}"/>
  </g>
}

// Those turned away stand on those delivered, so any gap below those asked for went onto the piles.
view Column(step: Step, counts: Band, trips: Band) {
  live delivered = counts.y(F64(step.tally.delivered))
  live turned_away = counts.y(F64(step.tally.delivered + step.tally.turned_away))

  <g
    class="column"
    class.chosen={step.number == session.chosen_step}
    class.under-way={step.seconds < step_seconds}
    transform="translate({left_of(step)} 0)"
  >
    <rect class="backing" y={counts.top} width={slot} height={height - counts.top}/>
    <rect
      class="delivered"
      x="1"
      y={@delivered}
      width={slot - 2.0}
      height={counts.bottom - @delivered}
    />
    <rect
      class="turned-away"
      x="1"
      y={@turned_away}
      width={slot - 2.0}
      height={@delivered - @turned_away}
    />
    <rect class="asked" y={counts.y(F64(step.tally.asked)) - 1.0} width={slot} height="2"/>
    if trip_seconds(step) is some(seconds) {
      <circle class="trip" cx={slot / 2.0} cy={trips.y(seconds)} r="2.2"/>
    }
    if not step.activity.is_empty() {
      <path class="mark" d="M{slot / 2.0} {height - 9.0}l4 8h-8z"/>
    }
  </g>
}

fn trip_seconds(step: Step) -> F64? {
  if step.tally.delivered == 0 { return none }
  F64(step.tally.trip_ticks) / F64(step.tally.delivered * ticks_per_second)
}

// A round number that all these fit under. There are few of them, so that the scale seldom moves.
fn ceiling(values: [F64]) -> Int {
  var power = 1
  loop {
    for round in [2, 3, 4, 6, 8, 10, 15] {
      if values.all(value => value <= F64(round * power)) { return round * power }
    }

    power *= 10
  }
}

// ## Choosing a step

fn point(event: PointerEvent) {
  x = event.x / max(event.width, 1.0) * width
  nearest = @steps.min_by(step => (left_of(step) + slot / 2.0 - x).abs()) else return
  session.choose_step(nearest.number)
}

fn press(event: KeyEvent) {
  if event.ctrl or event.alt or event.meta { return }
  move = list_keys.move_for(event.key, :row) else return
  event.prevent_default()
  at = list_keys.item_after(move, @chosen, @steps.size, :stop, _ => true) else return
  session.choose_step(@steps[at].number)
}

fn span(step: Step) -> Text {
  start = step.number * step_seconds
  so_far = if step.seconds < step_seconds { ", so far" } else { "" }
  "{clock(start)} to {clock(start + step_seconds)}{so_far}"
}

fn clock(seconds: Int) -> Text { "{seconds / 60}:{(seconds % 60).zero_pad(2)}" }

fn figures(step: Step) -> Text {
  (tally, (seconds, links)) = (step.tally, average_trip(step.tally))
  "{tally.asked.with_commas()} asked for, {tally.delivered.with_commas()} delivered, "
    + "{tally.turned_away.with_commas()} turned away. Average trip {seconds} seconds, {links} links."
}

fn changed(step: Step) -> Text { step.activity.phrases().join(" · ") }
