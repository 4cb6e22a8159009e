// Reads one line of a pasted menu.
import unicode
import ./names { is_dash }
import ./rows { Money, Price }

// A line that was split like this has a price with no dish, two prices, or one that wasn't read.
pub fn is_unclear(name: Str, price: Price?) -> Bool {
  if price is none { return holds_a_price(name) }
  before_slash = name.strip_suffix("/") else return name.is_empty()
  cut_price(without_gap(before_slash)) is not none
}

// Looks for a number that may have two decimals, or has a currency sign beside it. "No.12" has
// neither, but "Soup...12" may.
fn holds_a_price(text: Str) -> Bool {
  for (at, letter) in unicode.char_indices(text) {
    (before, after) = (text[..at], text[at + letter.utf8_size()..])
    if is_sign(letter) {
      (_, number) = unicode.split_prefix_where(after, it => is_gap(it) or it == '.')
      if count_digits(number) > 0 or ends_in_digit(without_gap(before)) { return true }
    } else if letter is '.' | ',' | '…' and count_digits(after) == 2 {
      if letter == '…' or not ends_in(before, unicode.is_letter) { return true }
    }
  }

  false
}

// Returns a line's name, and the price that it ends with, if it has one. The line is read as it
// looks, but the name keeps its invisible characters, which may be part of an emoji or a word.
pub fn split_price(line: Str) -> (Text, Price?) {
  tidy = unicode.trim_where(line, is_gap).replace("\t", " ")
  shown = names.visible(tidy)
  (start, price) = cut_price(without_gap(shown)) else return (tidy, none)
  (name, leader) = unicode.split_suffix_where(start.strip_suffix("+") else start, is_leader)
  (written, rest) = (as_written(tidy, name), shown[name.size..])

  // A space that has no width also ends a name, unless it's inside a number.
  is_set_apart = if leader.is_empty() {
    ends_in(written, unicode.is_default_ignorable) and not ends_in_digit(name)
  } else {
    sets_price_apart(name, leader, rest[leader.size..])
  }

  if not is_set_apart or splits_a_number(name, rest) { return (tidy, none) }
  (without_gap(written), price)
}

// Returns the start of the line that looks like `name`, with any invisible characters after it.
fn as_written(line: Str, name: Str) -> Str {
  var shown_size = 0
  for (at, letter) in unicode.char_indices(line) {
    if not unicode.is_default_ignorable(letter) { shown_size += letter.utf8_size() }
    if shown_size > name.size { return line[..at] }
  }

  line
}

fn sets_price_apart(name: Str, leader: Str, price: Str) -> Bool {
  if ends_in(leader, is_gap) or ends_in_a_row_of_dots(leader) { return true }
  is_inside_a_number = leader.char_count() == 1 and ends_in_digit(name) and count_digits(price) > 0
  ends_in(leader, is_mark) and not is_inside_a_number and not is_a_minus_or_range(name, leader)
}

// As in "Refund -3.00", "Refund $-3.00" and "Soup $4-$6", but not "Wrap-3.00", "Steak 8 oz.-3.00"
// or "Wrap —3.00".
fn is_a_minus_or_range(name: Str, leader: Str) -> Bool {
  (before, dashes) = unicode.split_suffix_where(leader, is_dash)
  if dashes.char_count() != 1 { return false }
  if before.is_empty() { return ends_in(name, is_sign) or cut_price(name) is not none }
  before != "." and dashes is not "—" | "―"
}

// Returns what comes before a line's price, and the price. That needs a currency sign on one side,
// or else two decimals, so that "Chicken 65" stays a name.
fn cut_price(line: Str) -> (Str, Price)? {
  before_last_sign = without_sign(line)
  (start, amount) = cut_amount(without_gap(before_last_sign else line))
  price = try Price.of(try Money.read(amount.replace(",", ".")))
  if before_last_sign is not none { return (start, price) }
  if without_sign(without_gap(start)) is some(before_sign) { return (before_sign, price) }
  if amount.has('.') or amount.has(',') { (start, price) } else { none }
}

// Splits off the digits at the end, with the mark before them and its digits if they're decimals.
fn cut_amount(text: Str) -> (Str, Str) {
  (start, digits) = cut_digits(text)
  if digits.size == 2 and (start.ends_with(".") or start.ends_with(",")) {
    (earlier, whole) = cut_digits(start[..start.size - 1])
    starts_a_price = ends_in(earlier, letter => {
      is_gap(letter) or is_sign(letter) or (is_mark(letter) and start.ends_with("."))
    })

    if not whole.is_empty() or (starts_a_price and not ends_in_a_row_of_dots(start)) {
      return (earlier, text[earlier.size..])
    }
  }

  (start, digits)
}

// The dots may have spaces between them.
fn ends_in_a_row_of_dots(text: Str) -> Bool {
  before_last = text.strip_suffix(".") else return text.ends_with("…")
  ends_in(without_gap(before_last), letter => letter is '.' | '…')
}

// In "1 200,00" with a no-break space, and in "12 € 50", the first digits are part of the price.
fn splits_a_number(name: Str, rest: Str) -> Bool {
  if not ends_in_digit(name) { return false }
  if unicode.words(rest) is ["€", cents] { return cents.size == 2 }
  (gap, amount) = unicode.split_prefix_where(rest, is_gap)
  gap is "\u{a0}" | "\u{202f}" | "\u{2009}" and count_digits(amount) == 3
}

fn cut_digits(text: Str) -> (Str, Str) {
  unicode.split_suffix_where(text, letter => letter.is_digit())
}

// Counts only those at the start.
fn count_digits(text: Str) -> Int {
  unicode.split_prefix_where(text, letter => letter.is_digit()).0.size
}

fn ends_in(text: Str, is_wanted: fn(Char) -> Bool) -> Bool {
  not unicode.split_suffix_where(text, is_wanted).1.is_empty()
}

fn ends_in_digit(text: Str) -> Bool { ends_in(text, letter => letter.is_digit()) }

fn without_sign(text: Str) -> Str? {
  text.strip_suffix("$") else text.strip_suffix("€") else text.strip_suffix("£")
}

fn is_sign(letter: Char) -> Bool { letter is '$' | '€' | '£' }

fn without_gap(text: Str) -> Str { unicode.split_suffix_where(text, is_gap).0 }

// Any kind of space, including those that have no width.
fn is_gap(letter: Char) -> Bool { "{letter}".is_blank() }

// What a printed menu puts between a name and its price.
fn is_leader(letter: Char) -> Bool {
  is_gap(letter) or is_mark(letter) or letter is '.' | '…' | '|'
}

// A leader that needs no space after it.
fn is_mark(letter: Char) -> Bool { is_dash(letter) or letter is ':' | ',' }
