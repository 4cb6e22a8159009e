import test_tabs
import server/scenarios
import ./account { joined, signed_in }
import ./main { play }

with scenarios

test "an organizer finds the office's time zone by its city" with test_tabs {
  play(() => {
    admin = signed_in("admin")
    tab = admin.open_tab("/office")
    expect tab.value("Time zone") == "UTC"
    tab.type("Time zone", "new york")
    tab.click("America/New_York")
    tab.click("Save time zone")
    expect admin.send(Server.office.time_zone()) == "America/New_York"
  })
}

test "the time zone has to be a real one, and a coworker can't set it" {
  play(() => {
    expect signed_in("admin").send(Server.office.set_time_zone("Mars/Olympus")) fails e
      and e.message == "Choose a time zone such as Europe/Berlin."
    expect joined("ann").send(Server.office.set_time_zone("Asia/Tokyo")) fails e
      and e.kind is :forbidden
  })
}
