// The invented customer, carrier and message that go with a shipment. None of it affects the price.
import random { Rng }
import ./shipment { Lot }

pub table Customer | person: Str | company: Str | goods: Str | origin: Airport
    | destination: Airport {
  lighting | "Ines Varela"    | "Varela Lighting"       | "pendant lamps"   | :lis | :jfk
  cycles   | "Daan Verhoef"   | "Polder Cycle Works"    | "bicycle wheels"  | :ams | :sin
  tea      | "Wanjiru Kamau"  | "Ridge Road Tea"        | "loose tea"       | :nbo | :lhr
  audio    | "Haruto Mori"    | "Mori & Daughter Audio" | "loudspeakers"    | :kix | :lax
  knitwear | "Rosa Quispe"    | "Tres Cumbres Knitwear" | "alpaca sweaters" | :lim | :fra
  optics   | "Jonas Albrecht" | "Albrecht Optik"        | "telescope tubes" | :fra | :syd
  theater  | "Maeve Tolan"    | "Tin Lantern Theater"   | "stage props"     | :lhr | :jfk
  pottery  | "Priya Raman"    | "Blue Kiln Exports"     | "glazed bowls"    | :maa | :ams
  medical  | "Wei Ling Goh"   | "Straits Clinic Supply" | "water filters"   | :sin | :nbo
  guitars  | "Marcus Bell"    | "Canyon Wren Strings"   | "ukuleles"        | :lax | :kix
}

pub table Airport | city: Str {
  ams             | "Amsterdam"
  fra             | "Frankfurt"
  jfk             | "New York"
  kix             | "Osaka"
  lax             | "Los Angeles"
  lhr             | "London"
  lim             | "Lima"
  lis             | "Lisbon"
  maa             | "Chennai"
  nbo             | "Nairobi"
  sin             | "Singapore"
  syd             | "Sydney"
}

pub fn Airport.code(self) -> Text { @name.upper_ascii() }

const carriers: List<Text> = [
  "Tradewind Skyfreight",
  "Godwit Air Cargo",
  "Paper Crane Cargo",
  "Nightjar Airfreight",
]

const greetings: List<Text> = ["Hello,", "Good morning,", "Hi there,", "Dear cargo desk,"]

const closings: List<Text> = [
  "What weight will you charge us on, and what's the total?",
  "Your best price, please. The buyer checks every cent.",
  "It's all packed and ready. Could you confirm the chargeable weight and the price?",
  "We're comparing three forwarders, so please send the lowest price that you can.",
  "Our last invoice didn't match its quote, so I'd like the exact figure this time.",
]

pub data Story {
  customer: Customer,
  carrier: Text,
  greeting: Text,
  request: Text,
  lines: List<Text>,
  closing: Text,
}

pub fn tell(seed: Int, lots: [Lot]) -> Story {
  var rng = random.stream(seed, 2)
  customer = pick(edit rng, Customer.all)
  Story {
    customer,
    carrier: pick(edit rng, carriers),
    greeting: pick(edit rng, greetings),
    request: pick(edit rng, requests(customer)),
    lines: lots.map(lot => pick(edit rng, descriptions(lot))),
    closing: pick(edit rng, closings),
  }
}

fn pick<T: Copy>(edit rng: Rng, choices: [T]) -> T { choices[rng.below(choices.size)] }

fn requests(customer: Customer) -> List<Text> {
  (goods, origin, destination) = (customer.goods, customer.origin.city, customer.destination.city)
  [
    "Could you quote us for flying some {goods} from {origin} to {destination}?",
    "We have an order of {goods} to get from {origin} to {destination} this week.",
    "The ship has sailed without our {goods}, so {destination} will have to get this lot by air.",
  ]
}

// The ways in which a customer might put the same facts.
fn descriptions(lot: Lot) -> List<Text> {
  pieces = lot.count.with_noun(packaging(lot).name, "{packaging(lot).name}s")
  size = lot.written_size()
  weight = lot.stated.written()

  if lot.count == 1 {
    ["{pieces}, {size}, {weight}", "{pieces} of {weight}, measuring {size}"]
  } else if lot.is_weight_total {
    ["{pieces}, each {size}, {weight} in total", "{pieces} weighing {weight} together, each {size}"]
  } else {
    ["{pieces}, each {size} and {weight}", "{pieces} of {weight} apiece, each {size}"]
  }
}

pub type Packaging = carton | crate | pallet

pub fn packaging(lot: Lot) -> Packaging {
  length = lot.dimensions().length
  if length >= 120 { :pallet } else if length >= 80 { :crate } else { :carton }
}
