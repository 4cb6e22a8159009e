import test_tabs { css }
import server/scenarios
import ./account { joined, signed_in }
import ./dishes { add_dish }
import ./guide
import ./main { play }
import ./names
import ./names { dashes }
import ./restaurants { add_place }
import ./screens { paste_field }

test "a line's last word is its price, if it looks like one" {
  line = each("Pad Thai 12.00", "Pad Thai $12", " Pad Thai\t12,00€\r", "Pad Thai   £12.00")
  (name, price) = split_price(line)
  expect name == "Pad Thai" and price == 12.00
}

test "what a printed menu puts around a price is dropped" {
  line = each("Stir-fry No. 2 .... 12.00", "Stir-fry No. 2 – 12 €", "Stir-fry No. 2: €12")
  (name, price) = split_price(line)
  expect name == "Stir-fry No. 2" and price == 12.00
}

test "a name can end with a number, and still have a price" {
  (name, price) = split_price(each("Chicken 65 250.00", "Chicken 65 € 250", "Chicken 65\u{a0}$250"))
  expect name == "Chicken 65" and price == 250.00
}

test "any other number isn't taken for the price" {
  line = each("Soup", "Chicken 65", "Burger 2.0", "Feast $1,200", "Refund -3.00", "12.50", "Tip $")
  (name, price) = split_price(line)
  expect name == line and price is none
}

test "a price isn't multiplied, cut short or left in the name" {
  expect split_price(each("Soup 12€50", "Feast 1\u{202f}200,00 €", "Soup 12 € 50")).1 is none
  (name, price) = split_price(each("Soup € 12,50", "Soup 12,50\u{a0}€", "Soup.....12.50"))
  expect name == "Soup" and price == 12.50
}

table Space | text: Str {
  plain     | " "
  tab       | "\t"
  no_break  | "\u{a0}"
  narrow    | "\u{202f}"
}

type Cents = Int where 0 <= it <= 999_999

test "a printed line gives back its name and its price" (cents: Cents, space: Space) {
  (whole, part) = (cents / 100, (cents % 100).zero_pad(2))
  for name in ["Soup", "No. 2 stir-fry", "Pâté (6)", "2 for $5 deal"] {
    for leader in [" ", "   ", " – ", ": ", ", ", " | ", " . . . ", ".....", "…"] {
      for sign in ["$", "€", "£"] {
        for amount in [Text("{whole}.{part}"), "{whole},{part}", "{whole}"] {
          has_cents = amount != "{whole}"
          var prices: List<Text> = [
            "{sign}{amount}",
            "{sign} {amount}",
            "{amount}{sign}",
            "{amount} {sign}",
          ]
          if has_cents { prices.push(amount) }
          for printed in prices {
            (found, price) = split_price(name + "{leader}{printed} ".replace(" ", space.text))
            expect found == name and price?.units == if has_cents { cents } else { whole * 100 }
          }
        }
      }
    }
  }
}

test "a price in several pieces is read whole or not at all" (cents: Cents) {
  (whole, part) = (cents / 100, (cents % 100).zero_pad(2))
  var prices: List<Text> = ["{whole}€{part}", "{whole}€ {part}", "{whole} € {part}"]
  if whole >= 1000 {
    for mark in [",", ".", "'", "\u{a0}", "\u{202f}"] {
      grouped: Text = "{whole / 1000}{mark}{(whole % 1000).zero_pad(3)}"
      prices.extend(["${grouped}.{part}", "{grouped},{part} €", "{grouped}.{part}"])
    }
  }

  for printed in prices {
    price = split_price("Soup {printed}").1
    expect price is none or price?.units == cents
  }
}

// Each way to write this price, with or without its cents.
fn written_prices(cents: Cents) -> List<(Text, Int)> {
  (whole, part) = (cents / 100, (cents % 100).zero_pad(2))
  var amounts: List<(Text, Int)> = [("{whole}.{part}", cents), ("{whole},{part}", cents)]
  var prices = copy amounts
  amounts.push(("{whole}", whole * 100))
  for (amount, units) in amounts {
    for sign in ["$", "€", "£"] {
      signed: List<Text> = [
        "{sign}{amount}",
        "{sign} {amount}",
        "{amount}{sign}",
        "{amount} {sign}",
      ]
      prices.append(signed.map(text => (text, units)))
    }
  }

  prices
}

// Returns a line's name and its price in cents, or none if it's refused as one that can't be read.
fn reading(line: Str) -> (Text, Int?)? {
  lines = read_lines("Tea 2.00\n\n{line}") catch e {
    expect e.message.starts_with("Line 3 can't be read.")
    return none
  }

  (lines[1].name, lines[1].price?.units)
}

test "a line with a price is refused unless it's a name and then just that" (
  cents: Cents,
  space: Space,
) {
  for (price, _) in written_prices(cents) {
    var lines: List<Text> = [price, "+{price}", "... {price}", "{price} Soup", "Soup{price}"]
    for after in [" (v)", "*", ".", " each", "/kg"] { lines.push("Soup {price}{after}") }
    for other in ["4.50", "$4", "4 €"] {
      for slash in ["/", " /", "/ ", " / "] {
        lines.extend(["Soup {price}{slash}{other}", "Soup {other}{slash}{price}"])
      }
    }

    for line in lines { expect reading(line.replace(" ", space.text)) is none }
  }
}

type Dot = dot | spaced_dot | ellipsis
type Dots = List<Dot> where 2 <= it.size <= 8

test "a row of dots never changes a price" (cents: Cents, dots: Dots, space: Space) {
  row = dots
    .map(dot => match dot {
      :dot => Text(".")
      :spaced_dot => "{space.text}."
      :ellipsis => "…"
    })
    .join("")

  for name in ["Wrap", "Chicken 65"] {
    for (price, units) in written_prices(cents) {
      expect reading("{name}{row}{price}") == some((name, some(units)))
    }

    // With no sign, this could be a whole price or just its cents.
    expect reading("{name}{row}{(cents % 100).zero_pad(2)}") is none
  }
}

test "a dot by itself is a decimal point" (cents: Cents, space: Space) {
  part = (cents % 100).zero_pad(2)
  prices: List<Text> = [".{part}", ".{part} €", "$.{part}", "£.{part}", ". . . $.{part}"]
  for price in prices {
    expect reading("Pie{space.text}{price}") == some(("Pie", some(cents % 100)))
  }
}

test "any dash, colon or comma sets a price apart, unless it's between digits" (cents: Cents) {
  marks = dashes() + [':', ',']
  for mark in marks {
    for (price, units) in written_prices(cents) {
      for name in ["Wrap", "Stir-fry", "Pâté (6)"] {
        expect reading("{name}{mark}{price}") == some((name, some(units)))
      }

      for leader in [Text("{mark} "), " {mark} ", "{mark}{mark}", ".{mark}"] {
        expect reading("Chicken 65{leader}{price}") == some(("Chicken 65", some(units)))
      }

      if not price[0].is_digit() {
        expect reading("Chicken 65{mark}{price}") == some(("Chicken 65", some(units)))
      } else if mark != ',' or price.contains(".") {
        expect reading("Chicken 65{mark}{price}") is none
      }
    }

    part = (cents % 100).zero_pad(2)
    expect reading("Pie{mark}.{part} €") == some(("Pie", some(cents % 100)))
  }
}

test "a minus or a range is refused, but a long dash is no minus" (cents: Cents, space: Space) {
  for (price, units) in written_prices(cents) {
    for before in [
      "Refund ", "Refund:", "Refund . . .", "Refund $", "Soup 4.50", "Soup $4", "Soup 4€",
    ] {
      for minus in ["-", "−", "–"] {
        expect reading("{before}{minus}{price}".replace(" ", space.text)) is none
      }
    }

    expect reading("Wrap{space.text}—{price}") == some(("Wrap", some(units)))
  }
}

table Invisible    | text: Str {
  left_to_right    | "\u{200e}"
  right_to_left    | "\u{200f}"
  pop_direction    | "\u{202c}"
  isolate          | "\u{2066}"
  arabic_mark      | "\u{61c}"
  soft_hyphen      | "\u{ad}"
  zero_width_space | "\u{200b}"
  word_joiner      | "\u{2060}"
  variation        | "\u{fe0f}"
}

fn as_matched(line: Str) -> (Text, Int?)? {
  reading(line).map(((name, units)) => (names.key(name), units))
}

test "an invisible character, wherever it is, doesn't change how a line is read" (
  cents: Cents,
  invisible: Invisible,
) {
  var lines: List<Text> = [
    "Satay 7",
    "Pie .75",
    "Soup . . .14",
    "Soup 12€50",
    "Soup 12 € 50",
    "Feast 1\u{a0}200,00",
  ]
  for (price, _) in written_prices(cents) {
    for before in ["", "Wrap ", "Wrap-", "Wrap . .", "Chicken 65 ", "Refund -", "Soup 4.50 / "] {
      lines.push("{before}{price} ")
    }
  }

  for line in lines {
    expected = as_matched(line)
    for (at, _) in unicode.char_indices(line) {
      expect as_matched("{line[..at]}{invisible.text}{line[at..]}") == expected
    }

    expect as_matched("{line}{invisible.text}") == expected
  }
}

test "a name keeps its own invisible characters, and one can set a price apart" {
  for name in ["Chili 🌶\u{fe0f}", "Brat\u{ad}wurst", "👩\u{200d}🍳 special"] {
    expect reading("{name} 9.00\u{200e}") == some((name, some(900)))
  }

  expect reading("Wrap\u{200b}14.00") == some(("Wrap", some(1400)))
}

test "a line whose numbers aren't prices is a name" (number: Cents) {
  plain_names: List<Text> = [
    "{number}", "Satay {number}", "No.{number}", "Wings,{number}", "Burger {number}.5",
    "Feast {number},200", "Half / whole {number}", "{number} for a few $", "Set 1-{number}",
  ]

  for name in plain_names {
    expect reading(name) == some((name, none))
    expect reading("{name} - 9.00") == some((name, some(900)))
  }
}

test "the first line that can't be read is the one that's named" {
  expect read_lines("Soup\n6.50\nPie $3 each") fails e and e.message.starts_with("Line 2 can't")
}

test "whatever a line holds, its name is a part of it" (drawn: List<u8>) {
  pieces: [Str] = ["é", "1", "50", "200", ".", ",", "…", " ", "\u{a0}", "€", "$", "+", "-"]
  line = drawn.map(n => pieces[Int(n) % pieces.size]).join("")
  expect line.contains(split_price(line).0)
}

test "a pasted menu adds only the dishes that are new" with scenarios, test_tabs {
  play(() => {
    admin = signed_in("admin")
    zuni = add_place(admin, "Zuni")
    _ = add_dish(admin, zuni, "Soup", price: 5.00)
    admin.send(Server.dishes.set_served(add_dish(admin, zuni, "Pie"), false))

    tab = admin.open_tab("/restaurants/{zuni}")
    tab.click("Paste a menu")
    tab.type(paste_field, "Wrap 9.50\n\nsoup 6.00\n\u{200b}\nPie\nChicken 65\nwrap")
    tab.click("Add these")
    expect tab.texts(css(".served h3")) == ["Chicken 65", "Soup", "Wrap"]
    expect tab.texts(css(".price")) == ["5.00", "9.50"]
    expect tab.is_visible(
      "Added 2 dishes. Skipped 2 that the menu already had. Still off the menu: Pie."
    )
  })
}

test "a bad line saves nothing, and nor does a coworker's paste" with scenarios {
  play(() => {
    admin = signed_in("admin")
    zuni = add_place(admin, "Zuni")
    expect admin.send(Server.pasted_menu.add(zuni, "Soup\n{"x".repeat(81)}")) fails e
      and e.message.starts_with("Line 2 needs")
    expect joined("ann").send(Server.pasted_menu.add(zuni, "Soup")) fails e and e.kind is :forbidden
    expect admin.send(Server.guide.menu(zuni)).is_empty()
  })
}

test "a no-break space doesn't bring back a dish that was taken off" with scenarios {
  play(() => {
    admin = signed_in("admin")
    zuni = add_place(admin, "Zuni")
    admin.send(Server.dishes.set_served(add_dish(admin, zuni, "Pad Thai"), false))
    expect admin.send(Server.pasted_menu.add(zuni, "Pad\u{a0}Thai 9.00"))
      == Pasted { left_off: ["Pad Thai"] }
  })
}

test "a click beside the dialog doesn't throw away the menu" with scenarios, test_tabs {
  play(() => {
    admin = signed_in("admin")
    tab = admin.open_tab("/restaurants/{add_place(admin, "Zuni")}")
    tab.click("Paste a menu")
    tab.type(paste_field, "Soup\nPie")
    tab.point_at(css("dialog"), -20.0, -20.0)
    tab.pointer_down()
    tab.pointer_up()
    expect tab.value(paste_field) == "Soup\nPie"

    tab.press_in(paste_field, "escape")
    expect not tab.is_visible("Add several dishes")
  })
}
