// An edition's number, kept in one form so that two spellings of it are equal.

pub type Isbn { digits: Text }  // Thirteen of them.

pub Isbn is Shown {
  fn text(self) -> Text { @digits }
}

pub Isbn is FromText {
  misfit = "must be an ISBN of 10 or 13 digits, with the right check digit"

  fn read(text: Str) -> Isbn? {
    digits = text.replace("-", "").replace(" ", "").upper_ascii()
    if is_isbn_13(digits) { return Isbn { digits } }
    if not is_isbn_10(digits) { return none }
    with_check_digit("978{digits[..9]}")
  }
}

// These stand in for a real number. The nine digits before the check digit are all the same.
pub const placeholders: List<Isbn> = ["978", "979"].flat_map(prefix => {
  List.filled_by(10, digit => with_check_digit(prefix + "{digit}".repeat(9)))
})

pub fn Isbn.is_placeholder(self) -> Bool { placeholders.has(self) }

fn with_check_digit(stem: Str) -> Isbn { Isbn { digits: "{stem}{check_digit(stem)}" } }

fn is_isbn_13(digits: Str) -> Bool {
  digits.size == 13
    and digits.bytes.all(digit => digit.is_digit())
    and (digits.starts_with("978") or digits.starts_with("979"))
    and value(digits[12]) == check_digit(digits[..12])
}

fn is_isbn_10(digits: Str) -> Bool {
  if digits.size != 10 { return false }
  var sum = 0
  for at, digit in digits.bytes {
    if not (digit.is_digit() or (at == 9 and digit == 'X')) { return false }
    sum += (10 - at) * value(digit)
  }

  sum % 11 == 0
}

// The thirteenth digit, given the first twelve.
fn check_digit(stem: Str) -> Int {
  var sum = 0
  for at, digit in stem.bytes {
    sum += value(digit) * if at % 2 == 0 { 1 } else { 3 }
  }

  (10 - sum % 10) % 10
}

fn value(digit: u8) -> Int {
  if digit == 'X' { 10 } else { Int(digit) - Int('0') }
}

test "each spelling of an ISBN reads the same" {
  spelling = each("9780804429573", "978-0-8044-2957-3", "0 8044 2957 X", "080442957x")
  expect Isbn.read(spelling)?.text() == "9780804429573"
}

test "a mistyped ISBN is refused" {
  expect Isbn.read(each("", "9780804429574", "0804429579", "X804429570", "0000000000000")) is none
}

test "any text is refused, or reads back" (text: Text) {
  if Isbn.read(text) is some(read) { expect Isbn.read(read.text()) == read }
}
