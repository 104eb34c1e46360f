// Reads every fallen tooth from the pixels of the shark's cord and of the card. The places are
// worked out by hand, and the letters are learned from the front row, which other code draws.
import json
import math { tau }
import test_tabs { BrowserTab, css, wait }
import ./browsing { eat, open_game, take_hint }
import ./reading {
  Alphabet, Canvas, DrawnBead, card_canvas, closest, gold, ivory, learn_front_row, open_large,
}
import ./rules/souvenir { Collection, Souvenir }
import ./rules/teeth { Letter }
import ./rules/waters { MealName }

with test_tabs

// Where each of `count` teeth belongs, in steps from the middle. There's one more place at each
// end, where a tooth too many would be.
fn places(count: Int) -> List<F64> {
  List.filled_by(count + 2, at => F64(at) - F64(count + 1) / 2.0)
}

// For a jaw of four rows. The teeth tilt with the cord, and so do their letters.
fn on_cord(tab: BrowserTab, count: Int) -> List<DrawnBead?> {
  (canvas, spacing) = (Canvas(tab), min(44.0, 660.0 / F64(max(count, 1))))
  places(count).map(place => {
    x = place * spacing
    (y, slope) = (840.0 - 46.0 * (x / 392.0).powi(2), -92.0 * x / 392.0.powi(2))
    canvas.from(x, y, scale: spacing / 90.0, angle: slope.atan()).bead()
  })
}

// The teeth point away from the loop's middle, and their letters stay upright.
fn on_card(tab: BrowserTab, count: Int) -> List<DrawnBead?> {
  (canvas, step) = (card_canvas(tab), min(0.36, 0.94 * tau / F64(count)))
  places(count).map(place => {
    canvas
      .from(400.0, 372.0, angle: -place * step)
      .from(0.0, 262.0, scale: step * 262.0 / 96.0)
      .bead(letter_angle: place * step)
  })
}

// A gold tooth is written in brackets, and a place with no tooth as a dash.
fn describe(beads: [DrawnBead?], alphabet: Alphabet) -> Text {
  beads
    .map(place => {
      bead = place else return "-"
      letter = closest(alphabet, [bead.shape])
      if bead.is_gold { "[{letter}]" } else { "{letter}" }
    })
    .join(" ")
}

fn between_gaps(teeth: [Str]) -> Text { (["-"] + teeth + ["-"]).join(" ") }

test "fallen teeth hang on the necklace in order, until the bite is undone" {
  tab = open_game()
  eat(tab, "war")
  wait(2s)
  expect Canvas(tab).color(-20.0, 738.0) == gold and Canvas(tab).color(26.0, 738.0) == ivory
  expect tab.name_of(css("#picture")).ends_with("Teeth on its necklace: W R.")
  tab.click("Undo")
  wait(1s)
  expect Canvas(tab).color(-20.0, 738.0) != gold and Canvas(tab).color(26.0, 738.0) != ivory
}

test "the cord shows the fallen teeth after each bite, and the card shows them at the end" {
  set_time_limit(180s)
  words = "lift field lit judge debt wagon gain kid admit unlock".words().list()
  fallen = "[F] L I [J] D E B T [W] O G N A M I T N L [K]".words().list()
  counts = [0, 1, 3, 4, 8, 10, 12, 12, 16, 19]

  tab = open_large("/?meal=abyss-1")
  var alphabet = Alphabet(), cords = List<List<DrawnBead?>>()
  for at, word in words {
    learn_front_row(tab, edit alphabet)
    eat(tab, word)
    wait(3s)
    cords.push(on_cord(tab, counts[at]))
  }

  for at, cord in cords {
    expect describe(cord, alphabet) == between_gaps(fallen[..counts[at]])
  }

  expect describe(on_card(tab, 19), alphabet) == between_gaps(fallen)
}

test "a card in Necklaces shows every tooth, from one to as many as a jaw can hold" {
  set_time_limit(180s)

  // The teeth begin to shrink at 17. These letters are all in Abyss 1's front row.
  count = each(1, 16, 17, 35)
  letters: List<Letter> = List.filled_by(count, at => "TJLEIFD".bytes[at % 7])
  fallen = List.filled_by(count, at => ["T", "[J]", "L", "E", "I", "[F]", "D"][at % 7])

  tab = open_large("/?meal=abyss-1")
  var alphabet = Alphabet(), collection = Collection()
  learn_front_row(tab, edit alphabet)
  name = MealName { waters: :abyss, number: 2 }
  collection.keep(Souvenir {
    name,
    necklace: letters,
    words: [],
    has_all_gold: true,
    is_unaided: true,
  })

  tab.store(:local, "necklaces", json.encode(collection))
  tab.click("Necklaces")
  tab.click(css(".gallery button"))
  wait(1s)
  expect describe(on_card(tab, count), alphabet) == between_gaps(fallen)
}

test "the card shows the pearls that were earned, and the gold tooth in its place" {
  tab = open_game()
  take_hint(tab)
  eat(tab, "lad lad draw reed")
  wait(3s)
  (card, pearl) = (card_canvas(tab), "#f4e9ff")
  expect [338.0, 400.0, 462.0].map(x => card.color(x, 232.0) == pearl) == [true, true, false]

  // The necklace is L D R A W E, so the gold tooth is the second on the right.
  expect card.color(566.0, 657.0) == gold and card.color(234.0, 657.0) != gold
}
