// Reads a price, a minimum or a budget from a form's field.
import unicode
import ./names { looks_blank }
import ./refusal { Refusal }

// It's none if the field is blank.
pub fn read_amount(typed: Str, most: Int, field: Str) -> Int? {
  claim if succeeds and result is some(amount) { 0 <= amount <= most }

  if looks_blank(typed) { return none }
  if read_number(typed) is some(amount) and amount <= most { return amount }
  fail Refusal {
    message: "{field} has to be a whole number from 0 to {most.with_commas()}, not \"{unicode.trim(typed)}\".",
  }
}

// Reads "50000" or "50,000". A comma anywhere else may mean that a digit is missing.
fn read_number(typed: Str) -> Int? {
  digits = unicode.trim(typed)
  groups = digits.split(',').list()
  if groups.size > 1 and not (1 <= groups[0].size <= 3 and groups[1..].all(it => it.size == 3)) {
    return none
  }

  digits.replace(",", "").parse_digits(10)
}
