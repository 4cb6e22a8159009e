import test_tabs { css }
import server/scenarios
import ./account { joined, signed_in }
import ./dishes { add_dish }
import ./guide
import ./main { play }
import ./restaurants { add_place }
import ./sample { going_to, menu_of }
import ./screens { menu_tab, paste_field, paste_on }

test "the first line that can't be read is the one that's named" {
  expect read_lines("Soup\n6.50\nPie $3 each") fails e and e.message.starts_with("Line 2 can't")
}

test "a pasted menu adds only the dishes that are new" with scenarios, test_tabs {
  play(() => {
    admin = signed_in("admin")
    zuni = add_place(admin, "Zuni")
    _ = add_dish(admin, zuni, "Soup", price: 5.00)
    admin.send(Server.dishes.set_served(add_dish(admin, zuni, "Pie"), false))

    tab = admin.open_tab("/restaurants/{zuni}")
    tab.click("Paste a menu")
    tab.type(paste_field, "Wrap 9.50\n\nsoup 6.00\n\u{200b}\nPie\nChicken 65\nwrap")
    tab.click("Add these")
    expect tab.texts(css(".served h3")) == ["Chicken 65", "Soup", "Wrap"]
    expect tab.texts(css(".price")) == ["5.00", "9.50"]
    expect tab.is_visible(
      "Added 2 dishes. Skipped 2 that the menu already had. Still off the menu: Pie."
    )
  })
}

test "a bad line saves nothing, and nor does a coworker's paste" with scenarios {
  play(() => {
    admin = signed_in("admin")
    zuni = add_place(admin, "Zuni")
    expect admin.send(Server.pasted_menu.add(zuni, "Soup\n{"x".repeat(81)}")) fails e
      and e.message.starts_with("Line 2 needs")
    expect joined("ann").send(Server.pasted_menu.add(zuni, "Soup")) fails e and e.kind is :forbidden
    expect admin.send(Server.guide.menu(zuni)).is_empty()
  })
}

test "text that's blank or too long is told which it is" with scenarios, test_tabs {
  set_time_limit(120s)
  play(() => {
    office = going_to("Sushi")
    (before, tab) = (menu_of(office, "Deli"), menu_tab(office, "Deli"))
    blank = "Paste at least one dish."
    (text, message) = each(
      (Text(""), blank),
      (Text("\t\u{a0}\n\u{200b}"), blank),
      (" ".repeat(20_001), blank),
      ("Soup\n".repeat(4000) + "x", "Paste up to 20,000 characters."),
    )

    paste_on(tab, text, is_whole_menu: each(true, false))
    expect tab.texts(css(".field-error")) == [message] and menu_of(office, "Deli") == before
  })
}

test "a no-break space doesn't bring back a dish that was taken off" with scenarios {
  play(() => {
    admin = signed_in("admin")
    zuni = add_place(admin, "Zuni")
    admin.send(Server.dishes.set_served(add_dish(admin, zuni, "Pad Thai"), false))
    expect admin.send(Server.pasted_menu.add(zuni, "Pad\u{a0}Thai 9.00"))
      == Pasted { left_off: ["Pad Thai"] }
  })
}

test "a click beside the dialog doesn't throw away the menu" with scenarios, test_tabs {
  play(() => {
    admin = signed_in("admin")
    tab = admin.open_tab("/restaurants/{add_place(admin, "Zuni")}")
    tab.click("Paste a menu")
    tab.type(paste_field, "Soup\nPie")
    tab.point_at(css("dialog"), -20.0, -20.0)
    tab.pointer_down()
    tab.pointer_up()
    expect tab.value(paste_field) == "Soup\nPie"

    tab.press_in(paste_field, "escape")
    expect not tab.is_visible("Add several dishes")
  })
}
