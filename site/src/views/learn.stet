// The screen that teaches the rules, on a shipment that she can resize. Nothing here is marked.
import ../rules/curve { points_around }
import ../rules/job { Job }
import ../rules/lessons { Lesson, lesson_card, summary }
import ../rules/pricing { quote }
import ../rules/shipment { Lot, Side, SideUnit }
import ../rules/units { dollars }
import ./cargo { Cargo }
import ./chart { Chart }
import ./rate_card { Tariff }
import ./working { Working }

pub view Learn() {
  var lot = Lesson.bulk.lot()
  live right = quote(lesson_card, [@lot])

  <div class="lessons">
    for lesson in Lesson.all {
      <section class="paper" class.shown={@lot == lesson.lot()}>
        <h2>{lesson.title}</h2>
        <p>{lesson.text()}</p>
        <button
          class="link"
          aria-label="Show an example: {lesson.title}"
          on.click={@lot = lesson.lot()}
        >
          "Show an example"
        </button>
      </section>
    }
  </div>
  <div class="review">
    <section class="paper">
      <h2>"Resize it, and watch the price"</h2>
      <div class="bench"><Sliders key={@lot.side_unit} lot={edit @lot}/><Cargo lots={[@lot]}/></div>
      <p class="outcome"><b>{dollars(@right.pricing.total)}</b><span>{summary(@right)}</span></p>
    </section>
    <section class="paper">
      <h2>"Where it falls on the card"</h2>
      <Chart points={points_around(lesson_card, @right)} quote={@right}/>
    </section>
    <Working job={Job { card: lesson_card, lots: [@lot] }} answer={none}/>
    <Tariff carrier="The card for these examples" card={lesson_card}/>
  </div>
}

view Sliders(edit lot: Lot) {
  <div class="sliders">
    <Slider
      name="Pieces"
      shown="{@lot.count}"
      min="1"
      max="6"
      amount={@lot.count}
      on.slide={@lot.count = value}
    />
    <SideSlider name="Length" unit={@lot.side_unit} side={edit @lot.length}/>
    <SideSlider name="Width" unit={@lot.side_unit} side={edit @lot.width}/>
    <SideSlider name="Height" unit={@lot.side_unit} side={edit @lot.height}/>
    match @lot.stated {
      :grams(grams) => <Slider
        name="Weight of each"
        shown={@lot.stated.written()}
        min="1000"
        max="100000"
        step="200"
        amount={grams}
        on.slide={@lot.stated = :grams(value)}
      />
      :pounds(pounds) => <Slider
        name="Weight of each"
        shown={@lot.stated.written()}
        min="2"
        max="220"
        amount={pounds}
        on.slide={@lot.stated = :pounds(value)}
      />
    }
  </div>
}

view SideSlider(name: Str, unit: SideUnit, edit side: Side) {
  <Slider
    name={name}
    shown="{@side} {unit.symbol}"
    min={if unit == :inches { 8 } else { 20 }}
    max={if unit == :inches { 48 } else { 120 }}
    amount={@side}
    on.slide={@side = value}
  />
}

view Slider(name: Str, shown: Str, amount: Int, on.slide: Int, ...input) {
  <label>
    <span>{name}<b>{shown}</b></span>
    <input
      type="range"
      aria-label={name}
      aria-valuetext={shown}
      ...
      value={amount}
      on.input={on.slide(value)}
    />
  </label>
}
