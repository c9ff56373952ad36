// The three things that a stroke is written with.
import ./mix { Mix }
import ./recipe { Recipe }

pub type Respect = ink | pen | paper

pub const most_tries = 3

pub type TryNumber = Int where 1 <= it <= most_tries

// A borrowed pen or sheet is one that's known to be good. One that she has mended, or taken in
// place of her own, has the number of its try, which makes it different from all before it.
pub type Source = own | borrowed | mended(TryNumber) | another(TryNumber)

pub fn Source.tries(self) -> Int {
  match self {
    :own | :borrowed => 0
    :mended(number) | :another(number) => number
  }
}

// With no `sample`, the pen is dipped straight in the inkwell. `dose` is the recipe that the
// inkwell has been mixed to, which makes it another ink.
pub data Setup { pen: Source, paper: Source, sample: Mix?, dose: Recipe? = none }

pub const own_setup = Setup { pen: :own, paper: :own, sample: none }

// The ink as it is, with nothing else that could spoil the stroke.
pub const ink_alone = Setup { pen: :borrowed, paper: :borrowed, sample: none }

pub fn Setup.differs_in(self, other: Setup, respect: Respect) -> Bool {
  match respect {
    :pen => @pen != other.pen
    :paper => @paper != other.paper
    :ink => match (@sample, other.sample) {
      (some(mine), some(theirs)) => not mine.writes_like(theirs)
      (none, none) => @dose != other.dose
      else => true
    }
  }
}

// Returns the one respect in which two setups differ, or none if there are fewer or more.
pub fn Setup.sole_difference(self, other: Setup) -> Respect? {
  claim every respect: Respect {
    (result == respect) == every each: Respect { @differs_in(other, each) == (each == respect) }
  }

  match (@differs_in(other, :ink), @differs_in(other, :pen), @differs_in(other, :paper)) {
    (true, false, false) => :ink
    (false, true, false) => :pen
    (false, false, true) => :paper
    else => none
  }
}

// Whether this is still what the apprentice began with, in one respect.
pub fn Setup.is_own(self, respect: Respect) -> Bool { not @differs_in(own_setup, respect) }

pub fn Setup.with_own(self, respect: Respect) -> Setup {
  match respect {
    :ink => Setup { ..self, sample: none, dose: none }
    :pen => Setup { ..self, pen: :own }
    :paper => Setup { ..self, paper: :own }
  }
}

pub fn Setup.has_tools_of(self, other: Setup) -> Bool {
  @pen == other.pen and @paper == other.paper
}

pub fn Setup.writes_like(self, other: Setup) -> Bool {
  @has_tools_of(other) and not @differs_in(other, :ink)
}

pub fn Setup.source_of(self, tool: Respect) -> Source {
  require tool != :ink

  if tool == :pen { @pen } else { @paper }
}

pub fn Setup.with_source(self, tool: Respect, source: Source) -> Setup {
  require tool != :ink

  if tool == :pen { Setup { ..self, pen: source } } else { Setup { ..self, paper: source } }
}

pub fn Setup.with_borrowed(self, tool: Respect) -> Setup { @with_source(tool, :borrowed) }

// Whether this is something that she can't keep: a sample, or a borrowed pen or sheet.
pub fn Setup.has_stand_in(self, respect: Respect) -> Bool {
  if respect == :ink { @sample is not none } else { @source_of(respect) == :borrowed }
}

// Whether this has anything that came of the cure.
pub fn Setup.has_remedy(self) -> Bool {
  @pen.tries() > 0 or @paper.tries() > 0 or @dose is not none
}
