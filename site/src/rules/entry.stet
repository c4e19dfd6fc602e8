// Reads a weight or a price as a person might type it.
import ./marking { AnswerPrice, AnswerWeight }
import ./units { gram }

pub fn read_weight(typed: Str) -> AnswerWeight? {
  // A weight that's copied from the page has a no-break space.
  lowered = typed.replace("\u{a0}", " ").trim().lower_ascii()
  number = lowered.strip_suffix("kgs") else lowered.strip_suffix("kg") else lowered
  AnswerWeight.of(try read_decimal(number.trim(), places: 3) * gram)
}

pub fn read_price(typed: Str) -> AnswerPrice? {
  lowered = typed.trim().lower_ascii()
  number = lowered.strip_prefix("$") else lowered.strip_suffix("usd") else lowered
  AnswerPrice.of(try read_decimal(number.trim(), places: 2))
}

// Counts in the last of `places` decimal places. More places are refused and not rounded, since
// rounding is her job.
fn read_decimal(number: Str, places: Int) -> Int? {
  if is_ambiguous(number) { return none }
  plain = try with_plain_point(number)
  (whole, after) = plain.cut('.')
  decimals = after else ""
  if whole.size + decimals.size == 0 or whole.size > 9 or decimals.size > places { return none }
  Int.of(try "{whole}{decimals.pad_end(places, fill: '0')}".parse_digits(10))
}

// The comma in "92,500" could be either mark. A quote is only marked once, so she's asked again.
fn is_ambiguous(number: Str) -> Bool {
  number.cut(',').1 is some(after) and after.size == 3 and not number.has('.')
}

// A comma before the last one or two digits, or after a lone 0, is a decimal mark. Any other has to
// mark thousands.
pub fn with_plain_point(number: Str) -> Text? {
  (whole, decimals) = number.cut('.')
  groups = whole.split(',').list()
  if groups.size == 2 and decimals is none and (1 <= groups[1].size <= 2 or groups[0] == "0") {
    return groups.join(".")
  }

  is_grouped = 1 <= groups[0].size <= 3 and groups[1..].all(group => group.size == 3)
  if groups.size > 1 and not is_grouped { return none }
  if decimals is some(digits) { "{groups.join("")}.{digits}" } else { groups.join("") }
}
