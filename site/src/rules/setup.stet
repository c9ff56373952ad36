// The three things that a stroke is written with.
import ./mix { Mix }

pub type Respect = ink | pen | paper

// A borrowed pen or sheet is one that's known to be good.
pub type Source = own | borrowed

// With no `sample`, the pen is dipped straight in the inkwell.
pub data Setup { pen: Source, paper: Source, sample: Mix? }

pub const own_setup = Setup { pen: :own, paper: :own, sample: none }

pub fn Setup.differs_in(self, other: Setup, respect: Respect) -> Bool {
  match respect {
    :pen => @pen != other.pen
    :paper => @paper != other.paper
    :ink => match (@sample, other.sample) {
      (some(mine), some(theirs)) => not mine.writes_like(theirs)
      (none, none) => false
      else => true
    }
  }
}

// Returns the one respect in which two setups differ, or none if there are fewer or more.
pub fn Setup.sole_difference(self, other: Setup) -> Respect? {
  claim every respect: Respect {
    (result == respect) == every each: Respect { @differs_in(other, each) == (each == respect) }
  }

  match (@differs_in(other, :ink), @differs_in(other, :pen), @differs_in(other, :paper)) {
    (true, false, false) => :ink
    (false, true, false) => :pen
    (false, false, true) => :paper
    else => none
  }
}

// Whether this is still what the apprentice began with, in one respect.
pub fn Setup.is_own(self, respect: Respect) -> Bool { not @differs_in(own_setup, respect) }

pub fn Setup.with_own(self, respect: Respect) -> Setup {
  match respect {
    :ink => Setup { ..self, sample: none }
    :pen => Setup { ..self, pen: :own }
    :paper => Setup { ..self, paper: :own }
  }
}

pub fn Setup.has_tools_of(self, other: Setup) -> Bool {
  @pen == other.pen and @paper == other.paper
}

pub fn Setup.writes_like(self, other: Setup) -> Bool {
  @has_tools_of(other) and not @differs_in(other, :ink)
}

pub fn Setup.with_borrowed(self, tool: Respect) -> Setup {
  require tool != :ink

  if tool == :pen { Setup { ..self, pen: :borrowed } } else { Setup { ..self, paper: :borrowed } }
}
