// What to do about a fault. For a pen or a paper, that goes by the mark that it left.
import ../rules/look { Look }

pub data Remedy { title: Text, tasks: List<Text> }

// A clean stroke is never the evidence for a fault, so it shares the commonest remedy.
pub table for_pen(look: Look) -> Remedy {
  :ragged or :clean                          => recut
  :split                                     => close_slit
  :dry or :clotted                           => clear_slit
  :flooded or :feathered or :beaded or :pale => dry_reed
}

pub table for_paper(look: Look) -> Remedy {
  :ragged or :split or :dry or :clotted or :clean => burnish
  :beaded or :pale                                => chalk
  :feathered or :flooded                          => recoat
}

const recut = Remedy {
  title: "Recut the tip",
  tasks: [
    "Wash the reed, and lay its tip on the makta, the cutting block.",
    "With a sharp knife, take a sliver off at the same slant, in one press. A good cut clicks.",
    "Smooth away any burr with a few light passes on the finest abrasive paper.",
  ],
}

const close_slit = Remedy {
  title: "Close the slit",
  tasks: [
    "Rinse the slit, since a crumb of dry ink can wedge it open.",
    "Recut the tip, so that both halves meet the paper together.",
    "If it still gapes, carve back past the slit and open a new one.",
  ],
}

const clear_slit = Remedy {
  title: "Clear the slit",
  tasks: [
    "Soak the tip in water for a few minutes.",
    "Draw the edge of a thin paper through the slit, until it comes out clean.",
    "If the pen still starves, lengthen the slit a little.",
  ],
}

const dry_reed = Remedy {
  title: "Dry the reed",
  tasks: [
    "Wash the reed and leave it overnight, since a sodden one lets go of its ink.",
    "If the tip has gone soft, cut back to firm reed.",
    "After each dip, touch it to the lika, the silk in the inkwell, to shed the excess.",
  ],
}

const burnish = Remedy {
  title: "Burnish the sheet",
  tasks: [
    "Brush off any dust, and lay the sheet on a smooth board.",
    "Wipe it with a trace of dry soap, and work the mühre, the burnisher, evenly across it.",
    "Chalk it lightly before you write.",
  ],
}

const chalk = Remedy {
  title: "Chalk the sheet",
  tasks: [
    "Rub a little powdered chalk on a woolen cloth.",
    "Wipe the sheet with it to lift the grease, and brush off the dust.",
    "Keep a spare paper under your hand as you write.",
  ],
}

const recoat = Remedy {
  title: "Coat the sheet again",
  tasks: [
    "Put this sheet aside. Its ahar, the coating, is thin or worn.",
    "Give it another coat of egg white and alum, and burnish it when it's dry.",
    "Let it rest for some months, and write on a seasoned sheet meanwhile.",
  ],
}

pub const for_dried_ink = Remedy {
  title: "Thin some in a jar",
  tasks: [
    "With a clean spoon, put one spoonful of ink and two of water in a clean jar, and stir.",
    "Start over here, with that jar as your inkwell.",
  ],
}

pub const for_hopeless_ink = Remedy {
  title: "Try other ink",
  tasks: [
    "Leave the inkwell as it is, and show your teacher these trials.",
    "Put fresh ink in a clean jar, with new lika, the silk that holds it.",
    "Start over here, with that jar as your inkwell.",
  ],
}

pub const for_failed_tries = Remedy {
  title: "Leave it for now",
  tasks: [
    "Leave the inkwell as it is, and show your teacher these trials.",
    "Take along each pen and sheet that you tried.",
  ],
}

pub const for_wrong_dose = Remedy {
  title: "Add nothing by guess",
  tasks: [
    "Leave the inkwell as it is, and put nothing back that you poured off.",
    "Start over here, with the inkwell as it now is, and the pen and paper that you're keeping.",
  ],
}
