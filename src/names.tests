import calls { Edit }
import unicode
import server/scenarios
import ./account { name_refusal, rename_to, signed_in }
import ./dishes { DishDetails, add_dish, dish_named }
import ./main { play }
import ./pasted_menu { Pasted }
import ./people
import ./restaurants { add_place, change_place }

// A reader would take these for different dishes, however they're written.
const distinct_names: List<Text> = [
  "Chef's pâté", "Chef's pâte", "Kıymalı pide", "Steak 8 oz", "Steak 18 oz", "Set 1 2", "Set 12",
  "12\" stir-fry", "12' stir-fry", "12\" stir fry",
]

// What a keyboard, a web page or a printed menu may do to a name.
type Respelling =
  | capitals
  | loose_accents
  | two_spaces
  | no_break_space
  | wide_space
  | soft_hyphen
  | zero_width_space
  | curly_apostrophe
  | opening_apostrophe
  | curly_quote
  | no_break_hyphen
  | long_dash
  | final_dot

fn respell(name: Str, how: Respelling) -> Text {
  match how {
    :capitals => unicode.upper(name)
    :loose_accents => unicode.nfd(name)
    :two_spaces => name.replace(" ", "  ")
    :no_break_space => name.replace(" ", "\u{a0}")
    :wide_space => name.replace(" ", "\u{3000}")
    :soft_hyphen => name.replace("t", "\u{ad}t")
    :zero_width_space => "\u{200b}{name}"
    :curly_apostrophe => name.replace("'", "’")
    :opening_apostrophe => name.replace("'", "‘")
    :curly_quote => name.replace("\"", "”")
    :no_break_hyphen => name.replace("-", "\u{2011}")
    :long_dash => name.replace("-", "—")
    :final_dot => "{name}."
  }
}

// Returns all that Unicode counts as a hyphen or a dash.
pub fn dashes() -> List<Char> {
  ranges = unicode.property_ranges("Dash") else panic("Unicode has that property")
  var found = List<Char>()
  for range in ranges.chunks(2) {
    for code in range[0]..=range[1] {
      found.push(Char.of(u32(code)) else panic("it's a character"))
    }
  }

  found
}

test "two marks in a name count as one exactly when they're of the same sort" {
  sorts: List<Text> = [
    "'‘’‚‛‹›ʼʻʹ′`´＇",
    "\"“”„\u{201f}«»\u{02ba}\u{2033}\u{301d}\u{301e}\u{301f}\u{ff02}",
    dashes().map(it => "{it}").join(""),
    " ",
    ",",
    "_",
  ]

  for i, marks in sorts {
    for j, others in sorts {
      for mark in marks.chars {
        for other in others.chars { expect (key("a{mark}b") == key("a{other}b")) == (i == j) }
      }
    }
  }
}

test "a name is taken exactly when one that reads the same is there" (ways: [Respelling; 3])
    with scenarios {
  set_time_limit(120s)
  play(() => {
    admin = signed_in("admin")
    zuni = add_place(admin, "Zuni")
    soup = add_dish(admin, zuni, "Soup")
    for name in distinct_names {
      (first, again) = (respell(name, ways[0]), respell(respell(name, ways[1]), ways[2]))
      _ = (add_place(admin, first), add_dish(admin, zuni, first))

      renaming = Edit.of(DishDetails { name: "Soup" }, DishDetails { name: again })
      expect add_place(admin, again) fails e and e.message.contains("is already")
      expect change_place(admin, zuni, it => { it.name = again }) fails e
        and e.message.contains("is already")
      expect add_dish(admin, zuni, again) fails e and e.message.contains("is already")
      expect admin.send(Server.dishes.update(soup, renaming)) fails e
        and e.message.contains("is already")
      expect admin.send(Server.pasted_menu.add(zuni, "{again}\n{again} 9.00")).already_there == 2
    }
  })
}

test "people's names count as the same just as those of dishes do" (ways: [Respelling; 3])
    with scenarios {
  set_time_limit(120s)
  play(() => {
    admin = signed_in("admin")
    for i, name in distinct_names {
      (first, again) = (respell(name, ways[0]), respell(respell(name, ways[1]), ways[2]))
      admin.send(Server.people.invite(first, "person{i}@example.com", :coworker))
      expect rename_to(admin, again) fails e and e.message == name_refusal
      expect admin.send(Server.people.invite(again, "twin@example.com", :coworker)) fails e
        and e.message == name_refusal
    }
  })
}

// The first has no key at all, and the ligature in the second stands for 18 letters.
test "a person can have a name whose key is empty or very long" with scenarios {
  play(() => {
    (admin, name) = (signed_in("admin"), each(".", "\u{fdfa}").repeat(100))
    admin.send(Server.people.invite(name, "bo@example.com", :coworker))
    expect rename_to(admin, name) fails e and e.message == name_refusal
  })
}

test "a pasted name matches whatever its apostrophes, quotes and hyphens" with scenarios {
  play(() => {
    admin = signed_in("admin")
    deli = add_place(admin, "Deli")
    ids = ["Mac 'n' cheese", "Stir-fry", "12\" pizza"].map(name => add_dish(admin, deli, name))
    admin.send(Server.dishes.set_served(ids[0], false))

    text = "Mac ‘n’ cheese 9.00\nStir\u{2011}fry\n12” pizza\nStir fry"
    expect admin.send(Server.pasted_menu.add(deli, text))
      == Pasted { added: 1, already_there: 2, left_off: ["Mac 'n' cheese"] }
    expect dish_named(admin, deli, "Stir fry").is_served
    expect not dish_named(admin, deli, "Mac 'n' cheese").is_served

    admin.send(Server.people.invite("Pat O'Neil", "pat@example.com", :coworker))
    expect admin.send(Server.people.invite("Pat O‘Neil", "twin@example.com", :coworker)) fails e
      and e.message == name_refusal
  })
}
