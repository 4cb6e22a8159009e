// Everything that the viewer has rated, in one table.
import locale
import extra/data_table { DataTable, column }
import ../../src/ratings { OwnRating }
import ./dish_note { NoteText }
import ./layout { Shell }
import ./stars { StarPicker }

view MyRatingsScreen() at "/my-ratings" in Shell {
  live mine = await Server.ratings.mine()
  live columns = [
    column("dish", "Dish", cell_class: "wrap", also_shows: ["note"]),
    column("restaurant", "Restaurant", filter: true, cell_class: "wrap"),
    column("rated_at", "Rated", cell_class: "wide-only", searchable: false),
    column("stars", "Your stars", searchable: false),
  ]
  live table =
    data_table.table(@mine, rating => rating.dish_id, @columns, default_sort: "restaurant")

  <title>"My ratings"</title>
  <header>
    <hgroup>
      <h1>"My ratings"</h1>
      <p>"Coworkers can see your stars, but only you can change them."</p>
    </hgroup>
  </header>
  <DataTable
    table={@table}
    label="My ratings"
    empty="You haven't rated a dish yet. Open a restaurant to begin."
  >
    view cell(rating, field) { <RatingCell rating={rating} field={field}/> }
  </DataTable>
}

view RatingCell(rating: OwnRating, field: Str) {
  match field {
    "dish" => {
      <div>
        <span class="dish" class.favorite={rating.is_favorite}>{rating.dish}</span>
        if rating.is_favorite { <span class="badge primary">"Your order"</span> }
        if not rating.is_served { <span class="badge">"Off the menu"</span> }
        <NoteText note={rating.note}/>
      </div>
    }
    "restaurant" => <a href="/restaurants/{rating.restaurant_id}">{rating.restaurant}</a>
    "rated_at" => <span class="muted">{locale.moment_date(rating.rated_at)}</span>
    else => {
      <div class="own-stars">
        <StarPicker dish_id={rating.dish_id} dish_name={rating.dish} saved={rating.stars}/>
      </div>
    }
  }
}
