// Helpers that work the page or read it back, for any scene that opens a tab.
import test_tabs { BrowserTab, css }
import ./sample { Sample }

pub fn sign_in_by_form(tab: BrowserTab, name: Str, password: Str) {
  tab.type("Email", "{name}@example.com")
  tab.type("Password", password)
  tab.click("Sign in")
}

// ## A question that's asked before a change

// Returns its title and its text, or "" if none is open.
pub fn question_on(tab: BrowserTab) -> Text {
  tab.texts(css("[role=alertdialog] :is(h2, p)")).join(" ").words().list().join(" ")
}

pub fn answer_question(tab: BrowserTab, button: Str) {
  tab.click(css("[role=alertdialog] button", text: button))
}

// ## Today

// Returns each line of the order that's on the screen, and then its total.
pub fn order_on(tab: BrowserTab, within: Str = ".the-order") -> List<Text> {
  lines = List.filled_by(tab.count(css("{within} li")), i => {
    parts = ":is(.person, .dish, .badge, .price)"
    tab.texts(css("{within} li:nth-child({i + 1}) {parts}")).join(" ")
  })

  lines + tab.texts(css("{within} .total"))
}

// Returns the stars and the total on the card of Deli, which is the best place.
pub fn deli_card(office: Sample) -> (Int, Text) {
  tab = office.ann.open_tab("/")
  expect tab.has_text(css(".best"), "Deli")
  (tab.count(css(".best .lowest .lit")), tab.texts(css(".best .total")).join(""))
}

// ## A menu

pub const paste_field = "One dish on each line"
pub const whole_menu_box = "This is the whole menu"

pub fn menu_tab(office: Sample, place: Str) -> BrowserTab {
  office.admin.open_tab("/restaurants/{office.id(place)}")
}

pub fn paste_on(tab: BrowserTab, text: Str, is_whole_menu: Bool = true) {
  tab.click("Paste a menu")
  tab.paste(paste_field, text)
  if is_whole_menu { tab.click(whole_menu_box) }
  tab.click("Add these")
}

// ## Office

// Returns what's said of each waiting invitation, oldest first.
pub fn invitations_on(tab: BrowserTab) -> List<Text> { tab.texts(css(".invitation")) }
