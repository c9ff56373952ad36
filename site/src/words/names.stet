// What the page calls things.
import ../rules/look { Look }
import ../rules/mix { Mix }
import ../rules/setup { Respect, Setup, Source }

pub table look_title(look: Look) -> Str {
  :ragged    => "Ragged"
  :split     => "Split"
  :dry       => "Dry"
  :clotted   => "Clotted"
  :feathered => "Feathered"
  :beaded    => "Beaded"
  :flooded   => "Flooded"
  :pale      => "Pale"
  :clean     => "Clean"
}

pub table look_sign(look: Look) -> Str {
  :ragged    => "Torn, toothed edges"
  :split     => "A bare line down the middle"
  :dry       => "Streaks as the pen runs out"
  :clotted   => "Sticky, with raised lumps"
  :feathered => "Fine hairs creep outward"
  :beaded    => "The ink shrinks into drops"
  :flooded   => "Pools where the pen slows"
  :pale      => "Gray, and you see through it"
  :clean     => "Black and sharp to the tip"
}

pub fn drops_of(count: Int, liquid: Str) -> Text {
  "{count.with_noun("drop", "drops")} of {liquid}"
}

pub fn proportions(mix: Mix) -> Text { "{mix.ink} ink : {mix.added} {mix.additive.name}" }

// Which ink, pen or paper a setup uses.
pub fn choice_of(setup: Setup, respect: Respect) -> Text {
  match respect {
    :ink => if setup.sample is some(mix) {
      proportions(mix)
    } else if setup.dose is none {
      "From the inkwell"
    } else {
      "From the mixed inkwell"
    }
    :pen | :paper => source_title(setup.source_of(respect))
  }
}

table source_title(source: Source) -> Str {
  :own        => "Your own"
  :borrowed   => "Borrowed"
  :mended(_)  => "Mended"
  :another(_) => "Another"
}

pub table whose(source: Source) -> Str {
  :own        => "your own"
  :borrowed   => "the borrowed"
  :mended(_)  => "the mended"
  :another(_) => "your new"
}
