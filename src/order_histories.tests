// Draws histories of lunches, and compares the menus, the order and the questions with a plain
// model.
import calls { CallError, Seen }
import server/scenarios { move_clock, wait }
import ./account { signed_in }
import ./dishes { change_dish, dish_named }
import ./group { tick }
import ./lunches { go_to }
import ./main { play }
import ./orders { open_order, place_order, reopen_order }
import ./pasted_menu { MenuText }
import ./picks { pick }
import ./questions { asked }
import ./ratings { give_stars }
import ./rows { Order, Price, Stars }
import ./sample { Sample, going_to, menu_of }
import ./whole_menu { Counts, confirm, would_go }

with scenarios

type Eater = ann | bo | cy

table Place | title: Str {
  deli      | "Deli"
  sushi     | "Sushi"
}

table Food | title: Str | place: Place | price: Price? {
  soup     | "Soup"     | :deli        | 6.50
  wrap     | "Wrap"     | :deli        | 9.00
  pie      | "Pie"      | :deli        | none
  roll     | "Roll"     | :sushi       | none
  miso     | "Miso"     | :sushi       | 4.00
  bento    | "Bento"    | :sushi       | 12.00
  ramen    | "Ramen"    | :sushi       | none
}

type Days = Int where 1 <= it <= 7

type Step =
  | tick(Eater, Bool)
  | choose(Place?)
  | pick(Eater, Food)
  | clear(Eater)
  | serve(Food, Bool)
  | reprice(Food, Price?)
  | paste(Place, List<(Food, Price?)>)
  | rate(Eater, Food, Stars?)
  | place
  | reopen
  | skip(Eater)
  | later_lunch(Days, Place)

type Steps = List<Step> where it.size <= 16

data Rated { eater: Eater, food: Food, stars: Stars }
data Eaten { eater: Eater, food: Food, day: Int }

data Model {
  day: Int = 0,
  plan: Place? = some(:sushi),
  going: List<Eater> = [:ann, :bo, :cy],
  off_the_menu: List<Food> = [],  // including those that are deleted
  deleted: List<Food> = [],
  prices: List<Price?>,
  ratings: List<Rated>,  // oldest first
  picks: List<(Eater, Food)> = [],
  lost_picks: List<Eater> = [],
  placed: List<Text>? = none,
  eaten: List<Eaten> = [],  // oldest first
  skipped: List<Eaten> = [],
}

fn Model.serves(self, food: Food) -> Bool { @plan == food.place and not @off_the_menu.has(food) }

fn Model.dish_for(self, eater: Eater) -> Food? {
  if @picks.first_where(it => it.0 == eater) is some((_, food)) { return food }
  theirs = @ratings.filter(it => it.eater == eater and @serves(it.food))
  theirs.last_where(it => theirs.all(other => other.stars <= it.stars))?.food
}

fn Model.lines(self) -> List<Text> {
  Eater.all.filter(it => @going.has(it)).map(eater => {
    food = @dish_for(eater)
    line_text(
      eater.name,
      food.map(it => Text(it.title)),
      if food is some(it) { @prices[Int(it)] } else { none },
    )
  })
}

fn Model.questions(self, eater: Eater) -> List<Eaten> {
  theirs = @eaten.filter(it => it.eater == eater and it.day >= @day - 6).reversed()
  theirs.filter(it => {
    not theirs.any(other => other.food == it.food and other.day > it.day)
      and not @ratings.any(rated => rated.eater == eater and rated.food == it.food)
      and not @skipped.any(
        other => other.eater == eater and other.food == it.food and other.day >= it.day
      )
  })
}

fn Model.drop_pick(edit self, eater: Eater) {
  @picks.retain(it => it.0 != eater)
  @lost_picks.retain(it => it != eater)
}

fn Model.start_plan(edit self, plan: Place?) {
  @plan = plan
  for eater in Eater.all { @drop_pick(eater) }
}

fn Model.take_off(edit self, food: Food) {
  if not @off_the_menu.has(food) { @off_the_menu.push(food) }
  @lost_picks.append(@picks.filter(it => it.1 == food).map(it => it.0))
  @picks.retain(it => it.1 != food)
}

// Returns the dishes that go, and the counts.
fn Model.paste(edit self, place: Place, lines: [(Food, Price?)]) -> (List<Food>, Counts) {
  var gone = List<Food>(), counts = Counts {}
  for food in Food.all.filter(it => it.place == place) {
    if lines.first_where(it => it.0 == food) is some((_, given)) {
      price = given else @prices[Int(food)]
      if @deleted.has(food) {
        counts.added += 1
      } else if @off_the_menu.has(food) {
        counts.put_back += 1
      } else if price != @prices[Int(food)] {
        counts.repriced += 1
      }

      @prices[Int(food)] = price
      @deleted.retain(it => it != food)
      @off_the_menu.retain(it => it != food)
    } else if not @off_the_menu.has(food) {
      gone.push(food)
      @take_off(food)
      if @ratings.any(it => it.food == food) or @eaten.any(it => it.food == food) { continue }
      @deleted.push(food)
      @prices[Int(food)] = none
      @skipped.retain(it => it.food != food)
    }
  }

  (gone, Counts { ..counts, removed: gone.size })
}

fn Model.menu(self, place: Place) -> List<Text> {
  Food.all.filter(it => it.place == place and not @deleted.has(it)).map(food => {
    priced(food, @prices[Int(food)]) + if @off_the_menu.has(food) { " (off)" } else { "" }
  })
}

fn priced(food: Food, price: Price?) -> Text { food.title + (price.map(it => " {it}") else "") }

fn line_text(person: Str, dish: Text?, price: Price?) -> Text {
  "{person} {dish else "-"} {price.map(it => "{it}") else "-"}"
}

fn lines_of(order: Order) -> List<Text> {
  order.lines.map(line => line_text(line.person, line.dish?.name, line.dish?.price))
}

fn is_accepted(call: fn() fails CallError) -> Bool {
  call() catch e {
    expect e.kind is :invalid
    return false
  }

  true
}

fn take_step(edit office: Sample, edit model: Model, step: Step) {
  people = [copy office.ann, copy office.bo, copy office.cy]
  is_open = model.placed is none
  if step is :pick(_, food) | :serve(food, _) | :reprice(food, _) | :rate(_, food, _) {
    if model.deleted.has(food) { return }
  }

  match step {
    :tick(eater, is_coming) => {
      tick(office.admin, [eater.name], is_coming: is_coming)
      model.going.retain(it => it != eater)
      if is_coming { model.going.push(eater) } else { model.drop_pick(eater) }
    }
    :choose(place) => {
      is_saved = is_accepted(() => go_to(office.bo, place.map(it => office.id(it.title))))
      expect is_saved == (is_open or place == model.plan)
      if is_open and place != model.plan { model.start_plan(place) }
    }
    :pick(eater, food) => {
      is_saved = is_accepted(() => pick(people[Int(eater)], office.id(food.title)))
      expect is_saved == (is_open and model.going.has(eater) and model.serves(food))
      if not is_saved { return }
      model.drop_pick(eater)
      model.picks.push((eater, food))
    }
    :clear(eater) => {
      expect is_accepted(() => pick(people[Int(eater)], none)) == is_open
      if is_open { model.drop_pick(eater) }
    }
    :serve(food, is_served) => {
      office.admin.send(Server.dishes.set_served(office.id(food.title), is_served))
      if is_served { model.off_the_menu.retain(it => it != food) } else { model.take_off(food) }
    }
    :reprice(food, price) => {
      change_dish(office.admin, office.id(food.place.title), food.title, it => { it.price = price })
      model.prices[Int(food)] = price
    }
    :paste(place, drawn) => {
      lines = drawn.filter(it => it.0.place == place)
      text = MenuText.of(lines.map(it => priced(it.0, it.1)).join("\n")) else return
      (gone, counts) = model.paste(place, lines)
      told = would_go(office, place.title, text)
      expect told.map(it => (it.name, it.may_delete))
        == gone.map(it => (Text(it.title), model.deleted.has(it))).sorted()
      expect confirm(office, place.title, text, told) == counts
      for (food, _) in lines {
        office.ids[food.title] = dish_named(office.admin, office.id(place.title), food.title).id
      }
    }
    :rate(eater, food, stars) => {
      wait(1s)
      give_stars(people[Int(eater)], office.id(food.title), stars)
      model.ratings.retain(it => it.eater != eater or it.food != food)
      if stars is some(given) { model.ratings.push(Rated { eater, food, stars: given }) }
    }
    :place => {
      if not is_open or model.plan is none { return }
      expect is_accepted(() => place_order(office.admin)) == not model.going.is_empty()
      if model.going.is_empty() { return }
      model.placed = model.lines()
      for eater in copy model.going {
        if model.dish_for(eater) is some(food) {
          model.eaten.push(Eaten { eater, food, day: model.day })
        }
      }
    }
    :reopen => {
      if is_open { return }
      reopen_order(office.cy)
      model.placed = none
      model.eaten.retain(it => it.day != model.day)
    }
    :skip(eater) => {
      question = copy people[Int(eater)].send(Server.questions.mine()).first() else return
      people[Int(eater)].send(Server.questions.skip(question.dish_id, question.day))
      model.skipped.push(model.questions(eater)[0])
    }
    :later_lunch(days, place) => {
      move_clock(24h * days)
      (office.admin, office.ann, office.bo, office.cy) =
        (signed_in("admin"), signed_in("ann"), signed_in("bo"), signed_in("cy"))
      tick(office.admin, ["ann", "bo", "cy"])
      go_to(office.admin, office.id(place.title))
      model = Model { ..model, day: model.day + days, going: [:ann, :bo, :cy], placed: none }
      model.start_plan(place)
    }
  }
}

fn expect_agreement(office: Sample, model: Model) {
  for place in Place.all {
    expect menu_of(office, place.title) == model.menu(place).sorted()
  }

  match office.admin.send(Server.orders.today()) {
    none => expect model.plan is none
    some(:placed(placed, _)) => expect model.placed == lines_of(placed.order)
    some(:open(open)) => {
      expect model.placed is none and model.plan?.title == open.order.restaurant
      expect lines_of(open.order) == model.lines()
      for line in open.order.lines {
        eater = Eater.from_name(line.person) else panic("only they are ticked")
        expect open.have_picked.has(line.person_id) == model.picks.any(it => it.0 == eater)
        expect open.lost_their_pick.has(line.person_id) == model.lost_picks.has(eater)
      }
    }
  }

  for i, person in [copy office.ann, copy office.bo, copy office.cy] {
    expect asked(person) == model.questions(Eater.all[i]).map(it => Text(it.food.title))
  }
}

test "the menus, the order and the questions agree with a plain model" (steps: Steps) {
  set_time_limit(120s)
  play(() => {
    var office = going_to("Sushi")
    var model = Model {
      off_the_menu: [:ramen],
      deleted: [:ramen],
      prices: Food.all.map(it => it.price),
      ratings: [
        Rated { eater: :ann, food: :soup, stars: 4 },
        Rated { eater: :cy, food: :soup, stars: 3 },
        Rated { eater: :ann, food: :wrap, stars: 3 },
        Rated { eater: :bo, food: :wrap, stars: 4 },
        Rated { eater: :cy, food: :wrap, stars: 5 },
        Rated { eater: :bo, food: :pie, stars: 3 },
        Rated { eater: :ann, food: :roll, stars: 5 },
      ],
    }

    // Every history begins with questions to ask, picks to drop and a dish that can be deleted,
    // which few would reach by chance.
    opening: List<Step> = [
      :pick(:bo, :bento),
      :pick(:cy, :miso),
      :place,
      :later_lunch(1, :sushi),
      :pick(:ann, :bento),
      :pick(:bo, :miso),
      :pick(:cy, :miso),
      :paste(:sushi, [(:roll, none), (:miso, none), (:bento, none), (:ramen, 11.00)]),
    ]

    for step in opening + steps {
      take_step(edit office, edit model, step)
      expect_agreement(office, model)
    }
  })
}
