import test_tabs { css }
import server/scenarios
import ./main { play }
import ./names { dashes }
import ./pasted_menu
import ./sample { going_to, menu_of, rated_menu }
import ./screens { deli_card, menu_tab, paste_field, paste_on, question_on }

table Space | text: Str {
  plain     | " "
  tab       | "\t"
  no_break  | "\u{a0}"
  narrow    | "\u{202f}"
}

type Cents = Int where 0 <= it <= 999_999

// Each way to write this price, with or without its cents.
fn written_prices(cents: Cents) -> List<(Text, Int)> {
  (whole, part) = (cents / 100, (cents % 100).zero_pad(2))
  var amounts: List<(Text, Int)> = [("{whole}.{part}", cents), ("{whole},{part}", cents)]
  var prices = copy amounts
  amounts.push(("{whole}", whole * 100))
  for (amount, units) in amounts {
    for sign in ["$", "€", "£"] {
      signed: List<Text> = [
        "{sign}{amount}",
        "{sign} {amount}",
        "{amount}{sign}",
        "{amount} {sign}",
      ]
      prices.append(signed.map(text => (text, units)))
    }
  }

  prices
}

// Returns a line's name and its price in cents, or none if it's refused as one that can't be read.
fn reading(line: Str) -> (Text, Int?)? {
  lines = pasted_menu.read_lines("Tea 2.00\n\n{line}") catch e {
    expect e.message.starts_with("Line 3 can't be read.")
    return none
  }

  (lines[1].name, lines[1].price?.units)
}

test "a line's last word is its price, if it looks like one" {
  line = each("Pad Thai 12.00", "Pad Thai $12", " Pad Thai\t12,00€\r", "Pad Thai   £12.00")
  expect read_line(line) == :priced("Pad Thai", 12.00)
}

test "what a printed menu puts around a price is dropped" {
  line = each("Stir-fry No. 2 .... 12.00", "Stir-fry No. 2 – 12 €", "Stir-fry No. 2: €12")
  expect read_line(line) == :priced("Stir-fry No. 2", 12.00)
}

test "a name can end with a number, and still have a price" {
  line = each("Chicken 65 250.00", "Chicken 65 € 250", "Chicken 65\u{a0}$250")
  expect read_line(line) == :priced("Chicken 65", 250.00)
}

test "any other number isn't taken for the price" {
  for line in ["Soup", "Chicken 65", "Burger 2.0", "Tip $"] {
    expect read_line(line) == :unpriced(line)
  }

  expect read_line(each("Feast $1,200", "Refund -3.00", "12.50")) is :unreadable
}

test "a price isn't multiplied, cut short or left in the name" {
  expect read_line(each("Soup 12€50", "Feast 1\u{202f}200,00 €", "Soup 12 € 50")) is :unreadable
  line = each("Soup € 12,50", "Soup 12,50\u{a0}€", "Soup.....12.50")
  expect read_line(line) == :priced("Soup", 12.50)
}

test "a printed line gives back its name and its price" (cents: Cents, space: Space) {
  for name in ["Soup", "No. 2 stir-fry", "Pâté (6)", "2 for $5 deal"] {
    for leader in [" ", "   ", " – ", ": ", ", ", " | ", " . . . ", ".....", "…"] {
      for (price, units) in written_prices(cents) {
        line = name + "{leader}{price} ".replace(" ", space.text)
        expect reading(line) == some((name, some(units)))
      }
    }
  }
}

test "a price in several pieces is read whole or not at all" (cents: Cents) {
  (whole, part) = (cents / 100, (cents % 100).zero_pad(2))
  var prices: List<Text> = ["{whole}€{part}", "{whole}€ {part}", "{whole} € {part}"]
  if whole >= 1000 {
    for mark in [",", ".", "'", "\u{a0}", "\u{202f}"] {
      grouped: Text = "{whole / 1000}{mark}{(whole % 1000).zero_pad(3)}"
      prices.extend(["${grouped}.{part}", "{grouped},{part} €", "{grouped}.{part}"])
    }
  }

  for printed in prices {
    found = reading("Soup {printed}")
    expect found is none or found == some(("Soup", some(cents)))
  }
}

test "a line with a price is refused unless it's a name and then just that" (
  cents: Cents,
  space: Space,
) {
  for (price, _) in written_prices(cents) {
    var lines: List<Text> = [price, "+{price}", "... {price}", "{price} Soup", "Soup{price}"]
    for after in [" (v)", "*", ".", " each", "/kg"] { lines.push("Soup {price}{after}") }
    for other in ["4.50", "$4", "4 €"] {
      for slash in ["/", " /", "/ ", " / "] {
        lines.extend(["Soup {price}{slash}{other}", "Soup {other}{slash}{price}"])
      }
    }

    for line in lines { expect reading(line.replace(" ", space.text)) is none }
  }
}

type Dot = dot | spaced_dot | ellipsis
type Dots = List<Dot> where 2 <= it.size <= 8

test "a row of dots never changes a price" (cents: Cents, dots: Dots, space: Space) {
  row = dots
    .map(dot => match dot {
      :dot => Text(".")
      :spaced_dot => "{space.text}."
      :ellipsis => "…"
    })
    .join("")

  for name in ["Wrap", "Chicken 65"] {
    for (price, units) in written_prices(cents) {
      expect reading("{name}{row}{price}") == some((name, some(units)))
    }

    // With no sign, this could be a whole price or just its cents.
    expect reading("{name}{row}{(cents % 100).zero_pad(2)}") is none
  }
}

test "a dot by itself is a decimal point" (cents: Cents, space: Space) {
  part = (cents % 100).zero_pad(2)
  prices: List<Text> = [".{part}", ".{part} €", "$.{part}", "£.{part}", ". . . $.{part}"]
  for price in prices {
    expect reading("Pie{space.text}{price}") == some(("Pie", some(cents % 100)))
  }
}

test "any dash, colon or comma sets a price apart, unless it's between digits" (cents: Cents) {
  marks = dashes() + [':', ',']
  for mark in marks {
    for (price, units) in written_prices(cents) {
      for name in ["Wrap", "Stir-fry", "Pâté (6)"] {
        expect reading("{name}{mark}{price}") == some((name, some(units)))
      }

      for leader in [Text("{mark} "), " {mark} ", "{mark}{mark}", ".{mark}"] {
        expect reading("Chicken 65{leader}{price}") == some(("Chicken 65", some(units)))
      }

      if not price[0].is_digit() {
        expect reading("Chicken 65{mark}{price}") == some(("Chicken 65", some(units)))
      } else if mark != ',' or price.contains(".") {
        expect reading("Chicken 65{mark}{price}") is none
      }
    }

    part = (cents % 100).zero_pad(2)
    expect reading("Pie{mark}.{part} €") == some(("Pie", some(cents % 100)))
  }
}

test "a minus or a range is refused, but a long dash is no minus" (cents: Cents, space: Space) {
  for (price, units) in written_prices(cents) {
    for before in [
      "Refund ", "Refund:", "Refund . . .", "Refund $", "Soup 4.50", "Soup $4", "Soup 4€",
    ] {
      for minus in ["-", "−", "–"] {
        expect reading("{before}{minus}{price}".replace(" ", space.text)) is none
      }
    }

    expect reading("Wrap{space.text}—{price}") == some(("Wrap", some(units)))
  }
}

table Invisible    | text: Str {
  left_to_right    | "\u{200e}"
  right_to_left    | "\u{200f}"
  pop_direction    | "\u{202c}"
  isolate          | "\u{2066}"
  arabic_mark      | "\u{61c}"
  soft_hyphen      | "\u{ad}"
  zero_width_space | "\u{200b}"
  word_joiner      | "\u{2060}"
  variation        | "\u{fe0f}"
}

fn as_matched(line: Str) -> (Text, Int?)? {
  reading(line).map(((name, units)) => (names.key(name), units))
}

test "an invisible character, wherever it is, doesn't change how a line is read" (
  cents: Cents,
  invisible: Invisible,
) {
  var lines: List<Text> = [
    "Satay 7",
    "Pie .75",
    "Soup . . .14",
    "Soup 12€50",
    "Soup 12 € 50",
    "Feast 1\u{a0}200,00",
  ]
  for (price, _) in written_prices(cents) {
    for before in ["", "Wrap ", "Wrap-", "Wrap . .", "Chicken 65 ", "Refund -", "Soup 4.50 / "] {
      lines.push("{before}{price} ")
    }
  }

  for line in lines {
    expected = as_matched(line)
    for (at, _) in unicode.char_indices(line) {
      expect as_matched("{line[..at]}{invisible.text}{line[at..]}") == expected
    }

    expect as_matched("{line}{invisible.text}") == expected
  }
}

test "a name keeps its own invisible characters, and one can set a price apart" {
  for name in ["Chili 🌶\u{fe0f}", "Brat\u{ad}wurst", "👩\u{200d}🍳 special"] {
    expect reading("{name} 9.00\u{200e}") == some((name, some(900)))
  }

  expect reading("Wrap\u{200b}14.00") == some(("Wrap", some(1400)))
}

test "a line whose numbers aren't prices is a name" (number: Cents) {
  plain_names: List<Text> = [
    "{number}", "Satay {number}", "No.{number}", "Wings,{number}", "Burger {number}.5",
    "Feast {number},200", "Half / whole {number}", "{number} for a few $", "Set 1-{number}",
  ]

  for name in plain_names {
    expect reading(name) == some((name, none))
    expect reading("{name} - 9.00") == some((name, some(900)))
  }
}

fn line_of(drawn: [u8]) -> Text {
  pieces: [Str] = ["é", "1", "50", "200", ".", ",", "…", " ", "\u{a0}", "€", "$", "+", "-"]
  drawn.map(n => pieces[Int(n) % pieces.size]).join("")
}

test "whatever a line holds, its name is a part of it" (drawn: List<u8>) {
  line = line_of(drawn)
  if read_line(line) is :unpriced(name) | :priced(name, _) { expect line.contains(name) }
}

test "any price that can be read is also noticed when something follows it" (drawn: List<u8>) {
  line = line_of(drawn)
  if cut_price(line) is not none { expect read_line("{line} (v)") is :unreadable }
}

// ## From the form, with answers that are worked out by hand from sample.tests

const deli_menu: List<Text> = ["Pie", "Soup 6.50", "Wrap 9.00"]

fn expect_refusal_of_second(line: Str) {
  office = going_to("Sushi")
  (tab, text) = (menu_tab(office, "Deli"), "Wrap 10.00\n{line}")
  paste_on(tab, text, is_whole_menu: each(true, false))
  expect tab.texts(css(".field-error")) == [
    "Line 2 can't be read. Write the dish's name, a space, and one price such as 6.50 or 1200.00, "
      + "with nothing after it.",
  ]
  expect question_on(tab) == ""
    and tab.value(paste_field) == text
    and menu_of(office, "Deli") == deli_menu
}

test "a line that can't be read refuses the paste, and stays in the form"
    with scenarios, test_tabs {
  set_time_limit(120s)
  play(() => {
    expect_refusal_of_second(
      each(
        "6.50",
        "$9.50",
        "Soup 4.50 / 6.50",
        "Soup 4.50-6.50",
        "Soup 7.50 (v)",
        "Soup $6.5",
        "Soup 12€50",
        "Feast 1,200.00",
        "Refund -3.00",
        "Soup......14",
        "Soup . . . . . .14",
      )
    )
  })
}

test "a name can have a number in it, or even a price if the line ends with another"
    with scenarios, test_tabs {
  play(() => {
    office = going_to("Sushi")
    text = "Satay 7\nChicken 65 250.00\nCola 0,33 2.50\n2 for $5 deal 5.00"
    paste_on(menu_tab(office, "Deli"), text, is_whole_menu: false)
    added = rated_menu(office, "Deli")
      .map(it => it.dish.details)
      .filter(it => it.name is not "Pie" | "Soup" | "Wrap")
    expect added.map(it => it.name) == ["2 for $5 deal", "Chicken 65", "Cola 0,33", "Satay 7"]
    expect added.map(it => it.price) == [5.00, 250.00, 2.50, none]
  })
}

test "the last of a row of dots isn't a decimal point, but a dot by itself is"
    with scenarios, test_tabs {
  play(() => {
    office = going_to("Sushi")
    tab = menu_tab(office, "Deli")
    paste_on(tab, "Soup . . . . . .7.50\nWrap . . . . . .14 €\nPie .75")
    expect tab.is_visible("0 added, 3 repriced, 0 put back and 0 removed.")
    expect menu_of(office, "Deli") == ["Pie 0.75", "Soup 7.50", "Wrap 14.00"]
    expect deli_card(office) == (4, "Total 35.50")
  })
}

fn expect_wrap_to_cost_14(line: Str) {
  office = going_to("Sushi")
  tab = menu_tab(office, "Deli")
  paste_on(tab, "Soup\nPie\n{line}")
  expect tab.is_visible("0 added, 1 repriced, 0 put back and 0 removed.")
  expect deli_card(office) == (4, "Total 34.50")
}

test "a dash, a colon, a comma or a row of dots needs no space before a price"
    with scenarios, test_tabs {
  play(() => {
    expect_wrap_to_cost_14(
      each(
        "Wrap—14.00",
        "Wrap-14.00",
        "Wrap:$14",
        "Wrap,14.00",
        "Wrap . . . . . .14$",
        "Wrap . . . . . .14.00",
      )
    )
  })
}

test "an invisible character beside a price doesn't hide it" with scenarios, test_tabs {
  play(() => {
    expect_wrap_to_cost_14(
      each(
        "Wrap \u{200e}14.00",
        "Wrap 14.00\u{200e}",
        "Wrap 14.00\u{202c}",
        "Wrap 14.00\u{ad}",
        "Wrap 14.00\u{200f} €",
      )
    )
  })
}

test "a plus is dropped, two prices with no slash are a name and a price, and .75 after dots is 75"
    with scenarios, test_tabs {
  play(() => {
    office = going_to("Deli")
    tab = menu_tab(office, "Deli")
    text = "Extra cheese +2.00\nStew 4.50 - 6.50\nTea 4.50 6.50\nRice 4 / 6.50\nTart ..... .75 €"
    paste_on(tab, text, is_whole_menu: false)
    expect tab.texts(css(".served h3"))
      == ["Extra cheese", "Pie", "Rice 4 /", "Soup", "Stew 4.50", "Tart", "Tea 4.50", "Wrap"]
    expect tab.texts(css(".served .price"))
      == ["2.00", "6.50", "6.50", "6.50", "75.00", "6.50", "9.00"]

    paste_on(tab, each("Tart ..... .75", "Tart|4.00"), is_whole_menu: false)
    expect tab.has_text(css(".field-error"), "Line 1 can't be read.")
  })
}
