// The part of Meals that lists the ones that were left half eaten.
import widgets/dialog
import ./rules/unfinished { UnfinishedMeal, unfinished_meals }
import ./saved
import ./session
import ./wording

pub view UnfinishedList() {
  live meals = unfinished_meals(saved.attempts, saved.collection)

  if not @meals.is_empty() {
    <div class="unfinished">
      <h3>"Unfinished"</h3>
      <ol aria-label="Unfinished">
        for meal in @meals key meal.name.slug() { <UnfinishedRow meal={meal}/> }
      </ol>
    </div>
  }
}

view UnfinishedRow(meal: UnfinishedMeal) {
  var is_asking = false

  // A task stops with its row, so the question goes if another tab finishes the meal.
  task ask_to_clear {
    run while @is_asking

    name = meal.name
    is_hinted = saved.attempts.at(name)?.is_hinted == true
    is_sure = await dialog.confirm(
      "Clear {name.title()}?",
      detail: if is_hinted { wording.hint_outlasts_clearing } else { "" },
      accept: "Clear",
      decline: "Keep",
      is_destructive: true,
    )

    if is_sure { session.clear_meal(name) }
    @is_asking = false
  }

  <li>
    <button class="plain go-on" on.click={session.open(meal.name)}>
      <strong>{meal.name.title()}</strong> " " <small>"{meal.eaten} of {meal.snacks} snacks"</small>
    </button>
    <button aria-label="Clear {meal.name.title()}" on.click={@is_asking = true}>"Clear"</button>
  </li>
}
