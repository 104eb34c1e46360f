// The places to eat, and how hard their meals are.
import json { Json }
import time

// `rows` counts the front row. `gold` and `spares` are how many gold teeth a meal aims for, and how
// many teeth it adds that its own route doesn't need. `ease` is the percentage of careless players
// who should finish it.
pub table Waters | title: Str    | columns: Int | rows: Int | gold: Int | spares: Int | ease: Int {
  lagoon         | "Lagoon"      | 6            | 3         | 1         | 4           | 70
  reef           | "Reef"        | 7            | 4         | 2         | 5           | 40
  wreck          | "Wreck"       | 7            | 4         | 3         | 3           | 18
  abyss          | "Abyss"       | 7            | 5         | 4         | 5           | 5
  daily          | "Daily catch" | 7            | 4         | 2         | 4           | 30
}

pub Waters is Json

// The length of word that each snack needs.
pub fn Waters.courses(self) -> List<Int> {
  match self {
    :lagoon => [3, 3, 4, 4]
    :reef => [3, 4, 4, 3, 4, 5]
    :wreck => [4, 3, 5, 4, 4, 5, 3, 5]
    :abyss => [4, 5, 3, 5, 4, 5, 4, 3, 5, 6]
    :daily => [4, 3, 4, 5, 3, 4, 5]
  }
}

pub fn Waters.deeper(self) -> Waters? {
  match self {
    :lagoon => :reef
    :reef => :wreck
    :wreck => :abyss
    :abyss | :daily => none
  }
}

pub type MealNumber = Int where 1 <= it <= 999_999

// The same name always gives the same meal. A daily catch's number counts the days from 1970.
pub data MealName { waters: Waters, number: MealNumber }
pub MealName is Json

pub fn daily_catch(day: time.Date) -> MealName {
  MealName { waters: :daily, number: MealNumber.of(day.day_number()) else 1 }
}

pub fn MealName.title(self) -> Text {
  if @waters != :daily { return "{@waters.title} {@number}" }
  "Catch of {time.Date.from_day_number(@number)}"
}

// The name as it's written in a link, such as "reef-12".
pub fn MealName.slug(self) -> Text { "{@waters.name}-{@number}" }

pub fn read_slug(slug: Str) -> MealName? {
  (waters, number) = slug.cut('-')
  MealName { waters: try Waters.from_name(waters), number: try MealNumber.of(try number?.to_int()) }
}
