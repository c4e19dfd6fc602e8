// The card's price at each weight near a shipment, with the shipment marked on it.
import ../rules/curve { Point, Stretch }
import ../rules/marking { Answer }
import ../rules/pricing { Quote, Weighing }
import ../rules/units { kg, kilogram }
import ./axis { Axis }

// The edges of the plot, inside a drawing that's 560 by 365.
const left = 62.0
const right = 550.0
const top = 28.0
const bottom = 300.0

data Frame { x: Axis, y: Axis }

fn frame_of(points: [Point]) -> Frame {
  lowest = points.map(point => min(point.total, point.plain)).min() else 0
  highest = points.map(point => max(point.total, point.plain)).max() else 0
  margin = (highest - lowest) / 12 + 100
  Frame {
    x: Axis {
      low: points[0].weight,
      high: points[points.size - 1].weight,
      start: left,
      end: right,
    },
    y: Axis { low: max(0, lowest - margin), high: highest + margin, start: bottom, end: top },
  }
}

fn Frame.spot(self, weight: Int, cents: Int) -> Text {
  "{@x.place(weight).to_fixed(1)},{@y.place(cents).to_fixed(1)}"
}

// The answer, if it's wrong and near enough to be drawn.
fn Frame.miss(self, answer: Answer?, quote: Quote) -> Answer? {
  given = try answer
  if @x.has(given.weight) and @y.has(given.price) and not given.matches(quote) {
    given
  } else {
    none
  }
}

// `probe` is another weight to mark on the line.
pub view Chart(points: [Point], quote: Quote, answer: Answer? = none, probe: Point? = none) {
  frame = frame_of(points)
  miss = frame.miss(answer, quote)

  <svg class="chart" viewBox="0 0 560 365" role="img" aria-label="The price at each weight">
    for i, stretch in curve.stretches(points) key i { <Zone x={frame.x} stretch={stretch}/> }
    <Grid frame={frame}/>
    <polyline class="plain" points={points.map(it => frame.spot(it.weight, it.plain)).join(" ")}/>
    <polyline class="price" points={points.map(it => frame.spot(it.weight, it.total)).join(" ")}/>
    <Weights x={frame.x} weighing={quote.weighing}/>
    if probe is some(point) {
      <circle class="probe" r="9" transform="translate({frame.spot(point.weight, point.total)})"/>
    }
    <circle
      class="right"
      r="6"
      transform="translate({frame.spot(quote.weighing.chargeable, quote.pricing.total)})"
    />
    if miss is some(given) {
      <path
        class="miss"
        d="M-6 -6L6 6M-6 6L6 -6"
        transform="translate({frame.spot(given.weight, given.price)})"
      />
    }
  </svg>
  <Legend has_miss={miss is not none}/>
}

view Zone(x: Axis, stretch: Stretch) {
  (from, to) = (x.place(stretch.first), x.place(stretch.last))

  if stretch.rule is not :rated(_) {
    <rect class="zone" x={from} y={top} width={to - from} height={bottom - top}/>
  }
  if to - from > 45.0 {
    <text class="zone-name" x={(from + to) / 2.0} y={top - 9.0}>{stretch.rule.label()}</text>
  }
}

view Grid(frame: Frame) {
  for tick in frame.y.ticks(100) {
    y = frame.y.place(tick * 100)
    <line class="grid" x1={left} x2={right} y1={y} y2={y}/>
    <text class="price-tick" x={left - 8.0} y={y + 4.0}>"${tick.with_commas()}"</text>
  }
  for tick in frame.x.ticks(kilogram) {
    <text class="weight-tick" x={frame.x.place(tick * kilogram)} y={bottom + 18.0}>
      "{tick}\u{a0}kg"
    </text>
  }
}

// Pins the two weights that compete to be charged to the plot's axis.
view Weights(x: Axis, weighing: Weighing) {
  pins = [("Scale", weighing.actual), ("Bulk", weighing.volumetric)]

  for row, (name, weight) in pins key row {
    is_greater = weight == weighing.greater
    (at, y) = (max(left, x.place(weight)), bottom + 38.0 + 16.0 * F64(row))

    // The two names point away from each other, if there's room.
    is_before = not is_greater and at > left + 50.0
    <g class="pin" class.greater={is_greater}>
      <line x1={at} x2={at} y1={y} y2={top}/>
      <circle cx={at} cy={y} r="4"/>
      <text class.before={is_before} x={if is_before { at - 9.0 } else { at + 9.0 }} y={y + 4.0}>
        "{name} {kg(weight)}"
      </text>
    </g>
  }
}

view Legend(has_miss: Bool) {
  <ul class="legend">
    <li class="key-price">"Cheapest price"</li>
    <li class="key-plain">"Without breaks or minimum"</li>
    <li class="key-right">"This shipment"</li>
    if has_miss { <li class="key-miss">"Your quote"</li> }
  </ul>
}
