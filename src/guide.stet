// The menus, as every coworker reads them.
import extra/text_order
import server/backend { User }
import ./dishes { Dish }
import ./state { State }

// Gives a restaurant's dishes in the order of their names, including those that are off the menu.
export query menu(_: User, db: State, restaurant_id: Text) -> List<Dish> {
  var listed = db.dishes_at(restaurant_id).map(((id, dish)) => Dish(id, dish))
  text_order.sort_by(edit listed, dish => dish.details.name)
  listed
}
