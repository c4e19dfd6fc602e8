// A carrier's rate card.
import ./units { Weight, kilogram }

// A band runs from its own weight break up to the next band's.
pub table Band | label: Str | from_kg: Int {
  normal       | "N"        | 0
  from_45      | "+45"      | 45
  from_100     | "+100"     | 100
  from_300     | "+300"     | 300
  from_500     | "+500"     | 500
}

pub fn Band.start(self) -> Weight { @from_kg * kilogram }

pub table Band.next(self) -> Band? {
  :normal   => :from_45
  :from_45  => :from_100
  :from_100 => :from_300
  :from_300 => :from_500
  :from_500 => none
}

pub fn band_of(weight: Weight) -> Band {
  Band.all.last_where(band => band.start() <= weight) else panic("the first band starts at zero")
}

// How much space counts as a kilogram.
pub table Divisor | cm3_per_kg: Int {
  standard        | 6000
  express         | 5000
}

// What the chargeable weight is rounded up to.
pub table Increment | label: Str    | weight: Int {
  half_kg           | "0.5\u{a0}kg" | 15_000
  whole_kg          | "whole kg"    | 30_000
}

// In cents a kilogram.
pub type Rate = Int where 1 <= it <= 9999
pub type Minimum = Int where 0 <= it <= 99_999
pub type Percent = Int where 0 <= it <= 100

pub data Card {
  divisor: Divisor,
  increment: Increment,
  minimum: Minimum,
  rates: [Rate; 5],
  fuel_percent: Percent,
}

pub fn Card.rate(self, band: Band) -> Rate { @rates[Int(band)] }
