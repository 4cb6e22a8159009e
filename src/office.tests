import test_tabs
import server/scenarios { TestClient }
import ./account { joined, signed_in }
import ./main { play }

with scenarios

pub fn move_office(client: TestClient, zone: Text) {
  seen = signed_in("admin").send(Server.office.time_zone())
  _ = client.send(Server.office.set_time_zone(Edit<Text?>.of(seen, zone)))
}

test "an organizer finds the office's time zone by its city" with test_tabs {
  play(() => {
    admin = signed_in("admin")
    tab = admin.open_tab("/office")
    expect tab.value("Time zone") == "UTC"
    tab.type("Time zone", "é".repeat(200))
    tab.type("Time zone", "new york")
    tab.click("America/New_York")
    tab.click("Save time zone")
    expect admin.send(Server.office.time_zone()) == "America/New_York"
  })
}

test "the time zone has to be a real one, and a coworker can't set it" {
  play(() => {
    expect move_office(signed_in("admin"), "Mars/Olympus") fails e
      and e.message == "Choose a time zone such as Europe/Berlin."
    expect move_office(joined("ann"), "Asia/Tokyo") fails e and e.kind is :forbidden
  })
}

test "a search that's far longer than any zone's name is refused" {
  play(() => {
    body: Text = "\{\"typed\":\"{"é".repeat(1000)}\"\}"
    expect signed_in("admin").post("/_calls/office/find_time_zones", body).status() == 400
  })
}
