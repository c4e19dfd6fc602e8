// What a customer wants to send, as they describe it.
import ./units { Weight, gram }

pub type Count = Int where 1 <= it <= 99
pub type Centimeters = Int where 1 <= it <= 400
pub type Grams = Int where 1 <= it <= 9_999_000

// Some pieces of one size. Customers give either the weight of each, or that of the whole lot.
pub data Lot {
  count: Count,
  length: Centimeters,
  width: Centimeters,
  height: Centimeters,
  grams: Grams,
  is_weight_total: Bool = false,
}

pub type Shipment = List<Lot> where 1 <= it.size <= 3

pub fn Lot.stated_weight(self) -> Weight { @grams * gram }

pub fn Lot.weight(self) -> Weight {
  claim result == 30 * @grams * (if @is_weight_total { 1 } else { @count })

  if @is_weight_total { @stated_weight() } else { @count * @stated_weight() }
}

// Volumes are in cubic centimeters.
pub fn Lot.piece_volume(self) -> Int { Int(@length) * @width * @height }

pub fn Lot.volume(self) -> Int {
  claim result == @length * @width * @height * @count

  @count * @piece_volume()
}
