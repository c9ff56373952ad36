// Reads volumes that are typed in milliliters, and puts a recipe into words.
import ../rules/recipe { Recipe, Volume, drops_per_ml }
import ./names { drops_of }

type Milliliters = Decimal(2)

const hundredths_per_drop = 100 / drops_per_ml

// Turkish writes 7,5 for 7.5. Three places aren't read, since 1,000 could be one or a thousand.
pub fn read_volume(text: Str) -> Volume? {
  number = text.trim().replace(",", ".")
  if number.cut('.').1 is some(places) and places.size > 2 { return none }
  Volume.of((try Milliliters.read(number)).units / hundredths_per_drop)
}

pub fn milliliters(drops: Int) -> Text {
  digits = "{Milliliters.units(drops * hundredths_per_drop)}"
  "{digits.strip_suffix(".00") else digits.strip_suffix("0") else digits} ml"
}

pub fn subtraction(started_with: Volume, left: Volume) -> Text {
  drawn = (started_with - left).with_noun("drop", "drops")
  "{milliliters(started_with)}, less {drawn} for samples, leaves {milliliters(left)}."
}

pub fn recipe_tasks(recipe: Recipe) -> List<Text> {
  var tasks = List<Text>()
  if recipe.set_aside > 0 {
    tasks.push(
      "To make room, pour {milliliters(recipe.set_aside)} of ink into a jar, which leaves {milliliters(recipe.kept)}."
    )
  }

  tasks + [
    "Add {drops_of(recipe.added, recipe.mix.additive.name)} to the inkwell, which makes {milliliters(recipe.kept + recipe.added)} in all.",
    "Turn the lika, the silk inside, until it's evenly soaked, and let it stand.",
  ]
}

// A recipe that she has followed.
pub fn dose_done(dose: Recipe) -> Text {
  added = "added {drops_of(dose.added, dose.mix.additive.name)} to the inkwell."
  if dose.set_aside == 0 { return "You {added}" }
  "You poured off {milliliters(dose.set_aside)} of ink, and {added}"
}

expect ["10", " 7,5 ", "7.25", "1000"].map(text => read_volume(text)) == [200, 150, 145, 20_000]
expect ["", "ten", "-3", "1.9", "1001", "1,000"].all(text => read_volume(text) is none)
expect [200, 150, 145, 1].map(milliliters) == ["10 ml", "7.5 ml", "7.25 ml", "0.05 ml"]

test "every volume reads back as it's printed" {
  for drops in 40..=20_000 {
    expect read_volume(milliliters(drops).replace(" ml", "")) == drops
  }
}
