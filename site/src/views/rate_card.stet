import fields
import icons { Icon }
import extra/data_table
import ../rules/card { Band, Card }
import ../rules/drill { Case }
import ../rules/story { tell }
import ../rules/units { dollars }

data RateRow { band: Text, weights: Text, charge: Text }
RateRow is fields.Fields

const columns: List<data_table.Column> = [
  data_table.column("band", "Band", sortable: false),
  data_table.column("weights", "Weight", sortable: false),
  data_table.column("charge", "Rate", sortable: false, numeric: true),
]

pub view RateCard(case: Case, is_same_card: Bool = false) {
  story = tell(case.seed, case.job.lots)
  (origin, destination) = (story.customer.origin, story.customer.destination)

  <Tariff carrier={case.carrier()} card={case.job.card} is_same_card={is_same_card}>
    <p class="lane">
      {origin.code()}<Icon name={icons.plane} aria-label="to"/>{destination.code()}
    </p>
  </Tariff>
}

// `children` go beside the carrier's name.
pub view Tariff(carrier: Str, card: Card, is_same_card: Bool = false, children: view()) {
  <article class="paper rate-card" aria-label="Rate card">
    <header>
      <div class="carrier">
        <h2>{carrier}</h2>
        if is_same_card { <span class="same-card">"Same card"</span> }
      </div>
      children()
    </header>
    <Rates card={card}/>
    <Terms card={card}/>
  </article>
}

view Rates(card: Card) {
  live table = data_table.table(rate_rows(card), row => row.band, columns)

  <data_table.Table table={@table} label="Rates" cards={false} class="rates"/>
}

fn rate_rows(card: Card) -> List<RateRow> {
  var rows =
    [RateRow { band: "M", weights: "Minimum charge", charge: dollars(card.minimum) }].list()
  for band in Band.all {
    weights = if band == :normal { "Under 45\u{a0}kg" } else { "{band.from_kg}\u{a0}kg and over" }
    rows.push(RateRow { band: band.label, weights, charge: "{dollars(card.rate(band))}/kg" })
  }

  rows
}

view Terms(card: Card) {
  <h3 class="eyebrow">"Work in this order"</h3>
  <ol class="terms">
    <li>
      "An inch is " <b>"2.54\u{a0}cm"</b> ", and each converted side goes to the nearest whole "
      "centimeter, with a half going up. A pound is " <b>"0.4536\u{a0}kg"</b> ", and converted "
      "weights aren't rounded."
    </li>
    <li>
      "Divide the total volume by " <b>"{card.divisor.cm3_per_kg.with_commas()} cm³/kg"</b> "."
    </li>
    <li>
      "Take that or the total actual weight, whichever is greater, and round it "
      <b>"up to the next {card.increment.label}"</b>
      " unless it's on one."
    </li>
    <li>
      "Charge all of it at its band's rate, to the nearest cent. "
      "If it's cheaper, pay for a heavier band's starting weight instead."
    </li>
    <li>"Raise the freight to the minimum if it's below."</li>
    if card.fuel_percent == 0 {
      <li>"Add " <b>"no fuel"</b> ", as these rates include it."</li>
    } else {
      <li>"Add " <b>"{card.fuel_percent}% fuel"</b> " on that, to the nearest cent."</li>
    }
  </ol>
  <small>"Prices are in US dollars. Half a cent rounds up."</small>
}
