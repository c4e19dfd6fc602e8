// What a customer wants to send, as they describe it, and what the card converts that to.
import json { Json }
import ./units { Weight, divide_to_nearest, gram, inch, kg, lb, pound, size }

pub type Count = Int where 1 <= it <= 99
pub type Side = Int where 1 <= it <= 400
pub type Grams = Int where 1 <= it <= 9_999_000
pub type Pounds = Int where 1 <= it <= 9999

pub table SideUnit | symbol: Str {
  centimeters      | "cm"
  inches           | "in"
}

pub type StatedWeight = grams(Grams) | pounds(Pounds)

// Some pieces of one size. Customers give either the weight of each, or that of the whole lot. Only
// the figures that they wrote are kept, so nothing can be priced on others.
pub data Lot {
  count: Count,
  length: Side,
  width: Side,
  height: Side,
  side_unit: SideUnit = :centimeters,
  stated: StatedWeight,
  is_weight_total: Bool = false,
}

pub Lot is Json {
  version = 2
  fn upgrade(take old: MetricLot) -> Lot {
    MetricLot { count, length, width, height, grams, is_weight_total } = old
    Lot {
      count,
      length,
      width,
      height,
      side_unit: :centimeters,
      stated: :grams(grams),
      is_weight_total,
    }
  }
}

// A lot as it was saved before there were inches and pounds.
data MetricLot {
  count: Count,
  length: Side,
  width: Side,
  height: Side,
  grams: Grams,
  is_weight_total: Bool = false,
}

pub MetricLot is Json

pub type Shipment = List<Lot> where 1 <= it.size <= 3

pub fn Lot.has_inches(self) -> Bool { @side_unit == :inches }

pub fn Lot.has_pounds(self) -> Bool { @stated is :pounds(_) }

// Whether a message is all in centimeters and kilograms.
pub fn is_metric(lots: [Lot]) -> Bool {
  claim result == every lot in lots { lot.side_unit == :centimeters and lot.stated is :grams(_) }

  not lots.any(lot => lot.has_inches() or lot.has_pounds())
}

pub fn Lot.sides(self) -> [Side; 3] { [@length, @width, @height] }

// The size and the weight as the customer wrote them.
pub fn Lot.written_size(self) -> Text { size(@sides().map(side => "{side}"), @side_unit.symbol) }

pub fn StatedWeight.written(self) -> Text {
  match self {
    :grams(grams) => kg(grams * gram)
    :pounds(pounds) => lb(pounds)
  }
}

pub fn Lot.stated_weight(self) -> Weight {
  // A pound is 0.4536 kg, and nothing is rounded.
  claim match @stated {
    :grams(grams) => result == 30 * grams
    :pounds(pounds) => 10_000 * result == 4536 * 30_000 * pounds
  }

  match @stated {
    :grams(grams) => grams * gram
    :pounds(pounds) => pounds * pound
  }
}

pub fn Lot.weight(self) -> Weight {
  claim result == @stated_weight() * (if @is_weight_total { 1 } else { @count })

  if @is_weight_total { @stated_weight() } else { @count * @stated_weight() }
}

pub fn SideUnit.in_centimeters(self, side: Side) -> Int {
  // An inch is 2.54 cm, and a side goes to the nearest whole centimeter, with a half going up.
  claim if self == :inches { -50 < 100 * result - 254 * side <= 50 } else { result == side }

  if self == :inches { divide_to_nearest(side * inch, 100) } else { side }
}

// A piece's sides, in centimeters.
pub data Dimensions { length: Int, width: Int, height: Int }

pub fn Lot.dimensions(self) -> Dimensions {
  Dimensions {
    length: @side_unit.in_centimeters(@length),
    width: @side_unit.in_centimeters(@width),
    height: @side_unit.in_centimeters(@height),
  }
}

// Volumes are in cubic centimeters.
pub fn Lot.piece_volume(self) -> Int {
  Dimensions { length, width, height } = @dimensions()
  length * width * height
}

pub fn Lot.volume(self) -> Int {
  spec unit = @side_unit
  claim result
    == unit.in_centimeters(@length) * unit.in_centimeters(@width) * unit.in_centimeters(@height)
      * @count

  @count * @piece_volume()
}
