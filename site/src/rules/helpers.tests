import ./mix { Drops, Mix }

pub fn watered(ink: Drops, added: Drops) -> Mix { Mix { ink, added, additive: :water } }

pub fn stocked(ink: Drops, added: Drops) -> Mix { Mix { ink, added, additive: :stock } }
