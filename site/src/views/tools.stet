// Pictures of the inkwell, the dish, the reed and the paper.
import ../rules/mix { Mix, dish_size }
import ../rules/setup { Respect, Setup }

// Whichever ink, pen or paper the setup uses. A borrowed pen or sheet has another color.
pub view ToolPicture(setup: Setup, respect: Respect) {
  <svg viewBox="0 0 120 72" aria-hidden="true" class.borrowed={setup.has_stand_in(respect)}>
    match respect {
      :ink => if setup.sample is some(mix) { <Dish mix={mix}/> } else { <Inkwell/> }
      :pen => <Reed/>
      :paper => <Sheet/>
    }
  </svg>
}

view Inkwell() {
  <ellipse class="shadow" cx="60" cy="66" rx="28" ry="3.5"/>
  <path
    class="china"
    d="M46 15v8c-12 4-18 12-18 21 0 10 8 17 18 19v3h28v-3c10-2 18-9 18-19 0-9-6-17-18-21v-8z"
  />
  <path class="glaze" d="M32 33q28 8 56 0M33 54q27 8 54 0"/>
  for x in [40, 60, 80] {
    <path class="tulip" d="M{x} 53c-5-2-5-7-5-11l3 3 2-5 2 5 3-3c0 4 0 9-5 11z"/>
  }
  <ellipse class="brass" cx="60" cy="14" rx="17" ry="5.5"/>
  <ellipse class="pool" cx="60" cy="14" rx="12" ry="3"/>
}

// The pool widens as the dish fills.
view Dish(mix: Mix) {
  live fullness = (F64(mix.total()) / F64(dish_size)).sqrt()

  <ellipse class="shadow" cx="60" cy="62" rx="30" ry="3.5"/>
  <path class="china" d="M16 34c3 14 15 22 28 24v3h32v-3c13-2 25-10 28-24z"/>
  <path class="glaze" d="M26 47q34 15 68 0"/>
  <ellipse class="china" cx="60" cy="33" rx="44" ry="14"/>
  <ellipse
    class="pool"
    cx="60"
    cy={37.0 - 3.0 * @fullness}
    rx={38.0 * @fullness}
    ry={10.5 * @fullness}
  />
}

view Reed() {
  <g transform="rotate(-24 60 36)">
    <path class="reed" d="M5 32l3 7c12 0 18 4 30 4h74q4-7 0-14H38c-12 0-18 3-33 3z"/>
    <path class="pith" d="M20 35.5q9-4.5 20-3.5 4 4 0 8-11 1-20-4.5z"/>
    <path class="pool" d="M5 32l3 7 10 1v-8.7z"/>
    <path class="grain" d="M7 35.5h16M50 32.5h40M56 39h30M98 29q3 7 0 14"/>
  </g>
}

view Sheet() {
  <g transform="rotate(-4 60 36)">
    <path class="leaf" d="M22 8h76v44l-12 12H22z"/>
    <path class="sheen" d="M58 8h14L44 64H30zM77 8h4L53 64h-4z"/>
    <path class="ruling" d="M30 24h60M30 36h60M30 48h52"/>
    <path class="leaf" d="M98 52H86v12z"/>
  </g>
}
