// Reads one line of a pasted menu. `read_line` has the rules in order, and the rest says what each
// one means.
import unicode
import ./names { is_dash }
import ./rows { Money, Price }

pub type Reading = unpriced(name: Text) | priced(name: Text, price: Price) | unreadable

// A line is read as it looks, but its name keeps any invisible characters, since they may be part
// of an emoji or a word.
pub fn read_line(line: Str) -> Reading {
  written = unicode.trim_where(line, is_gap).replace("\t", " ")
  shown = names.visible(written)

  // With no price at its end, it's all a name, unless that would bury a price, as in "7.50 (v)".
  parts = split_at_price(shown) else {
    return if may_hold_a_price(shown) { :unreadable } else { :unpriced(written) }
  }

  // Otherwise it's a name and a price, unless it looks like one of these.
  written_name = as_written(written, parts.name)
  if parts.name.is_empty() { return :unreadable }                 // "6.50"
  if not parts.is_set_apart(written_name) { return :unreadable }  // "Soup6.50"
  if parts.splits_a_number() { return :unreadable }               // "Feast 1,200.00"
  if parts.has_a_minus() { return :unreadable }                   // "Refund -3.00"
  if parts.has_two_prices() { return :unreadable }                // "Soup 4.50 / 6.50"
  :priced(without_gap(written_name), parts.price)
}

// Returns the start of the line that looks like `name`, with any invisible characters after it.
fn as_written(line: Str, name: Str) -> Str {
  var shown_size = 0
  for (at, letter) in unicode.char_indices(line) {
    if not unicode.is_default_ignorable(letter) { shown_size += letter.utf8_size() }
    if shown_size > name.size { return line[..at] }
  }

  line
}

// ## A line that ends with a price

// In "Soup ... $6.50", the leader is " ... " and the printed price is "$6.50".
data Parts { name: Str, leader: Str, printed_price: Str, price: Price }

fn split_at_price(line: Str) -> Parts? {
  (before_price, price) = try cut_price(without_gap(line))

  // A menu prints the price of an extra with a plus, as in "Extra cheese +2.00".
  (name, leader) = unicode.split_suffix_where(before_price.trim_suffix("+"), is_leader)
  Parts { name, leader, printed_price: line[name.size + leader.size..], price }
}

// An invisible character counts as a space, and only the name as it was written has those.
fn Parts.is_set_apart(self, written_name: Str) -> Bool {
  if @leader.is_empty() { return ends_in(written_name, unicode.is_default_ignorable) }
  ends_in(@leader, is_gap) or ends_in(@leader, is_mark) or ends_in_a_row_of_dots(@leader)
}

// The digits that end the name may be the start of the price.
fn Parts.splits_a_number(self) -> Bool {
  if not ends_in(@name, is_digit) { return false }
  digits_after = count_digits(@printed_price)

  // As in "12€50", "1,200.00", "1 200,00" and "12 € 50".
  @leader.is_empty()
    or (is_one(@leader, is_mark) and digits_after > 0)
    or (is_one(@leader, is_a_thousands_space) and digits_after == 3)
    or (@leader.is_blank() and unicode.words(@printed_price) is ["€", cents] and cents.size == 2)
}

// A minus is one dash that touches the price. It follows a sign, or is a short dash that doesn't
// touch the name. So "Wrap-3.00", "Steak 8 oz.-3.00" and "Wrap —3.00" have none.
fn Parts.has_a_minus(self) -> Bool {
  (before_dash, dash) = unicode.split_suffix_where(@leader, is_dash)
  if dash.char_count() != 1 { return false }
  if before_dash.is_empty() { return ends_in(@name, is_sign) }
  before_dash != "." and dash is not "—" | "―"
}

// The name ends with a price too, and there's a slash between them, or just a dash as in "$4-$6".
fn Parts.has_two_prices(self) -> Bool {
  if @name.strip_suffix("/") is some(before_slash) {
    return cut_price(without_gap(before_slash)) is not none
  }

  is_one(@leader, is_dash) and cut_price(@name) is not none
}

// ## Prices
// A price is a number with a currency sign beside it, or two decimals. So "Chicken 65" has none.

// Returns what comes before the price that ends this text, and the price.
fn cut_price(text: Str) -> (Str, Price)? {
  before_last_sign = without_sign(text)
  (start, amount) = cut_amount(without_gap(before_last_sign else text))
  price = try Price.of(try Money.read(amount.replace(",", ".")))
  if before_last_sign is not none { return (start, price) }
  if without_sign(without_gap(start)) is some(before_sign) { return (before_sign, price) }
  if amount.has('.') or amount.has(',') { (start, price) } else { none }
}

// Splits off the number at the end, which is whole or has two decimals.
fn cut_amount(text: Str) -> (Str, Str) {
  (start, digits) = unicode.split_suffix_where(text, is_digit)
  if digits.size != 2 or not ends_in_a_decimal_point(start) { return (start, digits) }
  (before_number, _) = unicode.split_suffix_where(start[..start.size - 1], is_digit)
  (before_number, text[before_number.size..])
}

// A decimal point is a dot or a comma that follows a digit, a space or a sign. A dot may also
// follow a mark, as in "Pie:.75", but the last of a row of dots is never one.
fn ends_in_a_decimal_point(text: Str) -> Bool {
  before = text.strip_suffix(".") else text.strip_suffix(",") else return false
  if ends_in(before, is_digit) or ends_in(before, is_sign) { return true }
  if ends_in(before, is_gap) { return not ends_in_a_row_of_dots(text) }
  ends_in(before, is_mark) and text.ends_with(".")
}

// Looks anywhere in the text for a sign beside a number, or for what may be two decimals. That's
// all that `cut_price` reads, and some that it can't, such as "$6.5" and "Soup...12". "No.12" is
// neither.
fn may_hold_a_price(text: Str) -> Bool {
  for (at, letter) in unicode.char_indices(text) {
    (before, after) = (text[..at], text[at + letter.utf8_size()..])
    if is_sign(letter) {
      (_, number) = unicode.split_prefix_where(after, it => is_gap(it) or it == '.')
      if count_digits(number) > 0 or ends_in(without_gap(before), is_digit) { return true }
    } else if letter is '.' | ',' | '…' and count_digits(after) == 2 {
      if letter == '…' or not ends_in(before, unicode.is_letter) { return true }
    }
  }

  false
}

// ## Characters

fn is_digit(letter: Char) -> Bool { letter.is_digit() }
fn is_sign(letter: Char) -> Bool { letter is '$' | '€' | '£' }

// Any kind of space, including those that have no width.
fn is_gap(letter: Char) -> Bool { "{letter}".is_blank() }

// A no-break or thin space, which a menu may print between thousands.
fn is_a_thousands_space(letter: Char) -> Bool { letter is '\u{a0}' | '\u{202f}' | '\u{2009}' }

// What a printed menu puts between a name and its price.
fn is_leader(letter: Char) -> Bool {
  is_gap(letter) or is_mark(letter) or letter is '.' | '…' | '|'
}

// A leader that needs no space after it.
fn is_mark(letter: Char) -> Bool { is_dash(letter) or letter is ':' | ',' }

// The dots may have spaces between them.
fn ends_in_a_row_of_dots(text: Str) -> Bool {
  before_last = text.strip_suffix(".") else return text.ends_with("…")
  ends_in(without_gap(before_last), letter => letter is '.' | '…')
}

fn ends_in(text: Str, is_wanted: fn(Char) -> Bool) -> Bool {
  var rest = text
  rest.next_back() is some(last) and is_wanted(last)
}

fn is_one(text: Str, is_wanted: fn(Char) -> Bool) -> Bool {
  ends_in(text, is_wanted) and text.char_count() == 1
}

// Counts only those at the start.
fn count_digits(text: Str) -> Int { unicode.split_prefix_where(text, is_digit).0.size }

fn without_sign(text: Str) -> Str? {
  text.strip_suffix("$") else text.strip_suffix("€") else text.strip_suffix("£")
}

fn without_gap(text: Str) -> Str { unicode.split_suffix_where(text, is_gap).0 }
