// The labels of the page's buttons and fields. They're spelled out here, and not imported from the
// page, so that a slip in its words fails a test.
import ./rules/look { Look }

pub const own_desk = "My desk"
pub const practice = "Practice"
pub const go_to_practice = "No ink at hand? Find the hidden fault at a practice desk"
pub const new_desk = "New desk"
pub const another_desk = "Try another desk"

pub table card(look: Look) -> Str {
  :ragged    => "Ragged"
  :split     => "Split"
  :dry       => "Dry"
  :clotted   => "Clotted"
  :feathered => "Feathered"
  :beaded    => "Beaded"
  :flooded   => "Flooded"
  :pale      => "Pale"
  :clean     => "Clean"
}

pub const confirm_stroke = "That's my stroke"
pub const spill = "Spilled, dried or lost count? Mix it afresh"

pub fn look_again(number: Int) -> Text { "Look again at trial {number}" }

pub const change_answer = "Change my answer"
pub const keep_answer = "Keep that"

pub const start_over = "Start over"
pub const clear_trials = "Clear my trials"
pub const cancel = "Cancel"

pub const mend = "I've mended it"
pub const use_another = "I'll use another"
pub const mix_inkwell = "I've mixed my inkwell"
pub const not_done = "Not done yet"

pub const ink_field = "Ink in your inkwell, in ml"
pub const capacity_field = "The most it holds, in ml (optional)"
pub const from_start_box = "I measured this before trial 1"
