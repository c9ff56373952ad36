// The ways that a test stroke can come out.
import ./setup { Respect }

pub type Lean = too_thick | too_thin

// `lean` says what's wrong with the ink, if the ink is the cause. `suspect` is the likeliest cause,
// and a look is a telltale if it seldom has any other.
pub table Look | lean: Lean? | suspect: Respect? | is_telltale: Bool {
  ragged       | :too_thick  | :pen              | false
  split        | :too_thick  | :pen              | true
  dry          | :too_thick  | :ink              | false
  clotted      | :too_thick  | :ink              | true
  feathered    | :too_thin   | :paper            | false
  beaded       | :too_thin   | :paper            | true
  flooded      | :too_thin   | :pen              | false
  pale         | :too_thin   | :ink              | true
  clean        | none        | none              | false
}
