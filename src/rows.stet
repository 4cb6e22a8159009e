// The kinds of row that the server saves. A form shows the message that follows each `where`.
import time

pub type UserName = Text
  where not it.is_blank() and it.char_count() <= 100, "Enter a name of up to 100 characters."

// Someone has left while their account is disabled.
pub data Person { name: UserName, has_left: Bool = false }

// An invitation that hasn't been accepted. Sending it again replaces all of this.
pub data Invitation {
  sender_id: Text?,                  // This is none if it was sent before senders were saved.
  was_sender_demoted: Bool = false,  // No longer used. Dropping it would prevent a rollback.
  has_ended: Bool = false,
}

// The name of a restaurant or a dish.
pub type Name = Text
  where not it.is_blank() and it.char_count() <= 80, "Enter a name of up to 80 characters."

pub type Cuisine = Text where it.char_count() <= 40, "Keep this to 40 characters."
pub type WalkMinutes = Int where 0 <= it <= 120, "Enter a number of minutes from 0 to 120."

pub type Remark = Text where it.char_count() <= 200, "Keep this to 200 characters."

// An office pays in one currency, so prices are plain numbers, as they are on a menu.
pub type Money = Decimal(2)
pub type Price = Money where 0 <= it <= 10_000_000, "Enter a price, such as 12.50."

pub table Weekday | title: Str {
  monday          | "Monday"
  tuesday         | "Tuesday"
  wednesday       | "Wednesday"
  thursday        | "Thursday"
  friday          | "Friday"
  saturday        | "Saturday"
  sunday          | "Sunday"
}

pub data Restaurant {
  name: Name,
  cuisine: Cuisine = "",
  walk_minutes: WalkMinutes,
  closed_on: List<Weekday> = [],
  is_shut: Bool = false,  // It's closed every day, until further notice.
}

pub fn Restaurant.is_open_on(self, day: time.Date) -> Bool {
  claim result == @serves_lunch_on(day)

  not @is_shut and not @closed_on.has(Weekday.all[day.weekday() - 1])
}

// What claims mean by open. It names each day, so it doesn't rest on the order of Weekday's cases.
pub spec fn Restaurant.serves_lunch_on(self, day: time.Date) -> Bool {
  not @is_shut and every closed in @closed_on { iso_number(closed) != day.weekday() }
}

spec fn iso_number(weekday: Weekday) -> Int {
  match weekday {
    :monday => 1
    :tuesday => 2
    :wednesday => 3
    :thursday => 4
    :friday => 5
    :saturday => 6
    :sunday => 7
  }
}

pub data Dish {
  restaurant_id: Text,
  name: Name,
  description: Remark = "",
  price: Price? = none,
  is_served: Bool = true,
}

pub type Stars = Int where 1 <= it <= 5, "Give from one to five stars."

pub data Rating { stars: Stars, rated_at: Moment }
pub data Note { text: Remark }
pub data Lunch { restaurant_id: Text, chosen_by: Text }

// `dish_id` is none once the dish has been taken off the menu or deleted.
pub data Pick { day: time.Date, dish_id: Text? }

// The page is sent an Order as it is, so that what's placed can be compared with what was seen. So
// it mustn't hold anything private.
pub data Order { day: time.Date, restaurant_id: Text, restaurant: Text, lines: List<OrderLine> }
pub data OrderLine { key person_id: Text, person: Text, dish: OrderedDish? }
pub data OrderedDish { id: Text, name: Text, price: Price? }

// `placed_by` is a name, as it was then. An order that's reopened and placed again has a new id.
pub data PlacedOrder { id: Text, placed_by: Text, order: Order }

pub fn Order.dish_for(self, person_id: Str) -> OrderedDish? {
  claim if result is not none {
    any line in @lines { line.person_id == person_id and line.dish == result }
  }

  claim if @lines.all_distinct(line => line.person_id) {
    every line in @lines {
      if line.person_id == person_id { result == line.dish }
    }
  }

  copy @lines.first_where(line => line.person_id == person_id)?.dish
}
