// Works out the sums on the scratchpad. It's only an aid, and no quote is marked by it.
import ./entry { with_plain_point }

// This also limits how deeply brackets can nest.
const longest_line = 200

// Each pair is something that she might type or copy from the page, and how it's read. What's
// ignored becomes a space, so that the digits on either side of it aren't joined.
const spellings: List<(Text, Text)> = [
  ("×", "*"), ("x", "*"), ("÷", "/"), ("−", "-"), ("/kg", " "), ("kg", " "), ("cm³", " "),
  ("cm", " "), ("in", " "), ("lb", " "), ("$", " "), ("=", " "), ("\u{a0}", " "),
]

// Gives a result for each line, which is empty for a blank line and "?" for one that isn't a sum. A
// line that starts with an operator carries on from the one above.
pub fn results(notes: Str) -> List<Text> {
  var shown = List<Text>()
  var above: F64? = none
  for line in notes.split('\n') {
    if line.is_blank() {
      shown.push("")
      continue
    }

    above = evaluate(line, above)
    shown.push(above.map(value => trimmed(value)) else "?")
  }

  shown
}

// Six places are enough to show an exact half cent, and few enough to hide a float's error.
fn trimmed(value: F64) -> Text {
  var digits = value.to_fixed(6)
  if digits == "-0.000000" { return "0" }
  while digits.ends_with("0") { digits.truncate(digits.size - 1) }
  digits.strip_suffix(".") else digits
}

fn evaluate(line: Str, above: F64?) -> F64? {
  if line.size > longest_line { return none }
  var text: Text = line.lower_ascii()
  for (typed, meant) in spellings { text = text.replace(typed, meant) }

  var reader = Reader { bytes: text.into_bytes() }
  if reader.peek() is some('+' | '-' | '*' | '/') { reader.carried = try above }
  value = try reader.sum()
  if reader.peek() is none and value.abs() < 1.0e12 { value } else { none }
}

// `carried` stands in for the first number of a line that starts with an operator.
type Reader { bytes: List<u8>, at: Int = 0, carried: F64? = none }

fn Reader.peek(edit self) -> u8? {
  while @bytes.get(@at) == ' ' { @at += 1 }
  @bytes.get(@at)
}

fn Reader.skip(edit self, symbol: u8) -> Bool {
  is_next = @peek() == symbol
  if is_next { @at += 1 }
  is_next
}

fn Reader.sum(edit self) -> F64? {
  var total = try @product(whole: 1.0)
  loop {
    sign = if @skip('+') { 1.0 } else if @skip('-') { -1.0 } else { return total }
    total += sign * (try @product(whole: total))
  }
}

// A percentage that stands alone is a share of `whole`, so "200 + 10%" is 220, as on a calculator.
fn Reader.product(edit self, whole: F64 = 1.0) -> F64? {
  var value = try @operand()
  if @skip('%') {
    value /= 100.0
    if @peek() is not some('*' | '/') { return value * whole }
  }

  loop {
    is_times = if @skip('*') { true } else if @skip('/') { false } else { return value }
    var other = try @operand()
    if @skip('%') { other /= 100.0 }
    value = if is_times { value * other } else { value / other }
  }
}

fn Reader.operand(edit self) -> F64? {
  if @carried.take() is some(value) { return value }
  if @skip('(') {
    inner = try @sum()
    return if @skip(')') { inner } else { none }
  }

  start = @at
  while @bytes.get(@at) is some('0'..='9' | '.' | ',') { @at += 1 }
  (try with_plain_point(try @bytes[start..@at].utf8())).to_float()
}
