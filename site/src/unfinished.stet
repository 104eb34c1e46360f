// The part of Meals that lists the ones that were left half eaten.
import ./rules/unfinished { UnfinishedMeal, unfinished_meals }
import ./saved
import ./session

pub view UnfinishedList() {
  live meals = unfinished_meals(saved.attempts, saved.collection)

  if not @meals.is_empty() {
    <div class="unfinished">
      <h3>"Unfinished"</h3>
      <ol aria-label="Unfinished">
        for meal in @meals key meal.name.slug() { <UnfinishedRow meal={meal}/> }
      </ol>
    </div>
  }
}

view UnfinishedRow(meal: UnfinishedMeal) {
  <li>
    <button class="plain go-on" on.click={session.open(meal.name)}>
      <strong>{meal.name.title()}</strong> " " <small>"{meal.eaten} of {meal.snacks} snacks"</small>
    </button>
  </li>
}
