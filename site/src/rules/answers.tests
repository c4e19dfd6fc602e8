// The answers that a trainee might send.
import ./card { Band, Card }
import ./job { Job }
import ./marking { Answer }
import ./pricing { Weighing, fuel_on, quote }
import ./rework { reprice, rework }
import ./shipment { Lot }
import ./steps { Slip }
import ./units { divide_to_nearest, gram, kilogram }

pub fn answer(grams: Int, cents: Int) -> Answer { Answer { weight: grams * gram, price: cents } }

// The exact figures that these slips give. With none, it's the right answer.
pub fn answer_with(job: Job, slips: [Slip]) -> Answer {
  worked = rework(job.card, job.lots, slips)
  Answer { weight: worked.weighing.chargeable, price: worked.pricing.total }
}

// What someone who makes just this slip might send. She may give a break as her weight. She may
// write an unrounded weight to one, two or three places, and price either that or all its digits.
// If she has the wrong band, she needn't claim a break that the right quote doesn't.
pub fn possible_answers(card: Card, lots: [Lot], slip: Slip) -> List<Answer> {
  hers = rework(card, lots, [slip])
  exact = hers.weighing.chargeable
  var answers = [Answer { weight: hers.pricing.billed.weight, price: hers.pricing.total }].list()
  right = quote(card, lots).pricing
  if slip is :no_band | :band_by_scale and right.billed == right.own {
    freight = max(hers.pricing.own.amount, card.minimum)
    answers.push(Answer { weight: exact, price: freight + fuel_on(card, freight) })
  }

  for place in [100 * gram, 10 * gram, gram] {
    for weight in [exact / place * place, divide_to_nearest(exact, place) * place] {
      as_written = reprice(card, Weighing { ..hers.weighing, chargeable: weight }, [slip])
      for price in [hers.pricing.total, as_written.total] {
        if not answers.has(Answer { weight, price }) { answers.push(Answer { weight, price }) }
      }
    }
  }

  if slip == :no_rounding { answers + unrounded_answers(card, lots) } else { answers }
}

// The unrounded weight to one, two or three places, but off a half kilogram. Each comes with the
// right price, and with the price of that weight cut or rounded to each of one to six places.
pub fn unrounded_answers(card: Card, lots: [Lot]) -> List<Answer> {
  right = quote(card, lots)
  exact = right.weighing.greater
  var prices = Set.of([right.pricing.total]), weights = Set<Int>()
  for places in 1..=6 {
    scale = 10.pow(places)
    for digits in [exact * scale / kilogram, divide_to_nearest(exact * scale, kilogram)] {
      prices.add(cheapest_price(card, digits, scale))
      if places <= 3 and digits * 2 % scale != 0 { weights.add(digits * kilogram / scale) }
    }
  }

  var answers = List<Answer>()
  for weight in weights {
    for price in prices { answers.push(Answer { weight, price }) }
  }

  answers
}

// The card's price for `digits` / `scale` kilograms.
fn cheapest_price(card: Card, digits: Int, scale: Int) -> Int {
  var amounts = List<Int>()
  for band in Band.all {
    if band.from_kg * scale <= digits { amounts.clear() }
    amounts.push(divide_to_nearest(max(digits, band.from_kg * scale) * card.rate(band), scale))
  }

  freight = max(amounts.min() else panic("there are bands"), card.minimum)
  freight + fuel_on(card, freight)
}
