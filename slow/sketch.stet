// A model of the plan while no clean stroke counts, which the page doesn't use. It forgets enough
// that slow/longest_run.stet can try every run, and where it has forgotten, it allows each choice.
// It takes a check and the stroke that it checks for one trial, with the check's answer, and a run
// has one check at most. So no real run is more than one trial longer than its longest.
// It steps as far as the first retest, and `most_from_retest` counts the rest.
// sketch.tests checks that it allows what the plan does.
import /site/src/rules/dilution { Bracket, additive_for, share }
import /site/src/rules/look { Lean, Look }
import /site/src/rules/mix { Additive, Mix }
import /site/src/rules/setup { Setup, Source, own_setup }
import ./sketch_retests { Failure, Tail, tail_of, with_failure }

// A stroke with her own pen or paper. The same look on the same ink sends the mixing back there.
data Stroke { ink: Int, tools: Int, look: Look }

type Stage = blank | first | borrowing | mixing

// `ranges` has the low and high share of each search, at the place that `slot` gives. `failures`
// has each additive's samples on the borrowed things, until there can be no more and `tails` has
// what they come to.
pub type Sketch {
  stage: Stage = :blank,
  last: Setup = own_setup,
  look: Look = :clean,
  sample: Mix? = none,
  ranges: [(Int, Int); 8] = [open; 8],
  has_run_out: Bool = false,
  pub readonly unmixed: Lean? = none,
  can_ink_split: Bool = false,
  can_ink_bead: Bool = false,
  strokes: List<Stroke> = [],
  is_topped_up: Bool = false,
  failures: [List<Failure>; 2] = [[], []],
  tails: [Tail?; 2] = [none, none],
}

// The next mix for each range and dish, and the tail of each search, which are the slow parts.
pub data Memo {
  mixes: Map<(Int, Int, Additive, Mix?), Mix?> = Map(),
  tails: Map<List<Failure>, Tail> = Map(),
}

pub const open = (0, dilution.whole_share)
const sources = [Source.own, :borrowed]
const good_tools = 3
const ink_alone = Setup { pen: :borrowed, paper: :borrowed, sample: none }

pub fn Sketch.new() -> Sketch { Sketch {} }

// After the first stroke, looks that aren't told apart here stand for each other.
pub table kind_of(look: Look) -> Look {
  :ragged or :dry or :clotted     => :dry
  :feathered or :flooded or :pale => :flooded
  _                               => look
}

fn tools_of(setup: Setup) -> Int {
  Int(setup.pen == :borrowed) + 2 * Int(setup.paper == :borrowed)
}

fn slot(tools: Int, additive: Additive) -> Int { 2 * tools + Int(additive) }

fn ink_of(setup: Setup) -> Int {
  mix = setup.sample else return 0
  2 * share(mix) + Int(mix.additive)
}

pub fn next_mix(edit memo: Memo, range: (Int, Int), additive: Additive, dish: Mix?) -> Mix? {
  key = (range.0, range.1, additive, dish)
  if memo.mixes.get(key) is some(known) { return known }
  high = if range.1 == open.1 { none } else { some(range.1) }
  mix = Bracket { additive, low: range.0, high }.next_pour(dish)?.1
  memo.mixes[key] = mix
  mix
}

// What the next trial may be written with, whether or not the dish was spilled.
pub fn Sketch.choices(self, edit memo: Memo) -> List<Setup> {
  if @stage == :blank { return [own_setup] }
  lean = @look.lean else panic("the sketch has no clean strokes")
  additive = @last.sample?.additive else additive_for(lean)
  tools = tools_of(@last)
  may_mix = @unmixed is not none or not @has_run_out
  var found = List<Setup>()
  if may_mix and (tools == good_tools or not @must_borrow()) {
    @add_mixes(edit found, edit memo, tools, additive)
  }

  if found.is_empty() {
    if tools != good_tools { return @loans() }
    first = additive_for(@unmixed else return [ink_alone])
    @add_mixes(edit found, edit memo, tools, first)
    if found.is_empty() and @is_turning(first) {
      @add_mixes(edit found, edit memo, tools, first.opposite())
    }
  }

  if may_mix and tools == good_tools and @stage == :borrowing {
    for stroke in @strokes {
      if stroke.ink == ink_of(@last) and stroke.look == @look {
        @add_mixes(edit found, edit memo, stroke.tools, additive)
      }
    }
  }

  found
}

fn Sketch.is_turning(self, first: Additive) -> Bool {
  @ranges[slot(good_tools, first)].0 == 0 or @ranges[slot(good_tools, first.opposite())].0 > 0
}

// The most trials that retests can lead to with none of them clean, once there are no choices left.
pub fn Sketch.most_from_retest(self, edit memo: Memo) -> Int {
  first = additive_for(@unmixed else panic("the inkwell is tried before any retest"))
  (its, other) = (@tail(first, edit memo), @tail(first.opposite(), edit memo))
  if @is_turning(first) { return its.most + other.most }
  max(its.most, if its.most_to_turn is some(count) { count + other.most } else { 0 })
}

fn Sketch.tail(self, additive: Additive, edit memo: Memo) -> Tail {
  @tails[Int(additive)] else tail_of(@failures[Int(additive)], edit memo)
}

fn Sketch.must_borrow(self) -> Bool {
  if @stage == :first { return @look is not :clotted | :pale }
  @stage == :borrowing
    or (@look == :split and not @can_ink_split)
    or (@look == :beaded and not @can_ink_bead)
}

fn Sketch.loans(self) -> List<Setup> {
  (pen, paper) = (@last.with_borrowed(:pen), @last.with_borrowed(:paper))
  if @last.pen == :borrowed { return [paper] }
  if @last.paper == :borrowed or @look.lean == :too_thick { return [pen] }
  if @look == :beaded { [paper] } else { [pen, paper] }
}

fn Sketch.add_mixes(
  self,
  edit found: List<Setup>,
  edit memo: Memo,
  tools: Int,
  additive: Additive,
) {
  for dish in [@sample, none] {
    mix = next_mix(edit memo, @ranges[slot(tools, additive)], additive, dish) else return
    setup = Setup { pen: sources[tools % 2], paper: sources[tools / 2], sample: mix }
    if not found.has(setup) { found.push(setup) }
  }
}

pub fn Sketch.record(edit self, edit memo: Memo, setup: Setup, look: Look) {
  tools = tools_of(setup)
  is_same_ink = ink_of(setup) == ink_of(@last)
  @stage = if @stage == :blank { :first } else if is_same_ink { :borrowing } else { :mixing }
  if not is_same_ink { @is_topped_up = could_top_up(@last.sample, setup.sample) }
  @last = setup
  @look = if @stage == :first { look } else { kind_of(look) }
  if setup == ink_alone { @unmixed = look.lean }
  if tools == good_tools {
    if look == :split { @can_ink_split = true }
    if look == :beaded { @can_ink_bead = true }
  } else {
    stroke = Stroke { ink: ink_of(setup), tools, look: kind_of(look) }
    if not @strokes.has(stroke) { @strokes.push(stroke) }
  }

  if setup.sample is some(mix) and look.lean is some(lean) {
    @sample = mix
    if tools == good_tools {
      needs_more = additive_for(lean) == mix.additive
      failure = Failure { share: share(mix), needs_more, is_topped_up: @is_topped_up }
      @failures[Int(mix.additive)] = with_failure(@failures[Int(mix.additive)], failure)
    }

    edit range = @ranges[slot(tools, mix.additive)]
    if additive_for(lean) == mix.additive {
      range.0 = max(range.0, share(mix))
    } else {
      range.1 = min(range.1, share(mix))
    }

    // Of a finished search, only whether it fell short with good tools matters.
    if next_mix(edit memo, range, mix.additive, none) is none {
      range = (if tools == good_tools { min(range.0, 1) } else { 0 }, 0)
      @has_run_out = true
    }
  }

  @forget(edit memo)
}

// A sample that could have come of topping up is taken to, since a retest never shortens a run.
fn could_top_up(dish: Mix?, sample: Mix?) -> Bool {
  (some(before), some(mix)) = (dish, sample) else return false
  before.additive == mix.additive
    and mix.total() > before.total()
    and (mix.ink == before.ink or mix.added == before.added)
}

// Drops what can no longer make a difference, so that more runs meet.
fn Sketch.forget(edit self, edit memo: Memo) {
  if @unmixed is not none { @has_run_out = false }
  if @stage == :mixing and tools_of(@last) == good_tools {
    for at in 0..6 { @ranges[at] = (0, 0) }
    @look = if @last.sample is none { @look } else { :dry }
    (@can_ink_split, @can_ink_bead) = (true, true)
    @strokes.clear()
    @is_topped_up = false
    for additive in Additive.all {
      if @ranges[slot(good_tools, additive)].1 > 0 { continue }
      @tails[Int(additive)] = @tail(additive, edit memo)
      @failures[Int(additive)].clear()
    }
  }

  (ranges, ink) = (@ranges, ink_of(@last))
  may_go_back = @unmixed is not none or not (@can_ink_split and @can_ink_bead)
  @strokes.retain(stroke => {
    (tried, side) = (stroke.ink / 2, stroke.ink % 2)
    may_recur = [0, 2, 4].any(at => ranges[at + side].0 < tried < ranges[at + side].1)
    ranges[2 * stroke.tools + side].1 > 0 and (stroke.ink == ink or (may_go_back and may_recur))
  })

  @strokes.sort_by(stroke => (stroke.ink, stroke.tools, Int(stroke.look)))
}

// Tens of millions of sketches are too large to keep, so the search remembers this in their place.
pub fn Sketch.fingerprint(self) -> u64 {
  var print: u64 = 1
  for part in [
    Int(@stage),
    tools_of(@last),
    ink_of(@last),
    Int(@look),
    @sample?.ink else 0,
    @sample?.added else 0,
    Int(@sample?.additive else :water),
    if @unmixed is some(lean) { Int(lean) } else { 2 },
    Int(@has_run_out),
    Int(@can_ink_split),
    Int(@can_ink_bead),
    Int(@is_topped_up),
  ] {
    print = stirred(print, part)
  }

  for (low, high) in @ranges { print = stirred(print, low * 20_000 + high) }
  for stroke in @strokes {
    print = stirred(print, (stroke.ink * 4 + stroke.tools) * 16 + Int(stroke.look))
  }

  for at, tail in @tails {
    print = stirred(print, (tail?.most else 999) * 1000 + (tail?.most_to_turn else 999))
    for it in @failures[at] {
      print = stirred(print, 4 * it.share + 2 * Int(it.needs_more) + Int(it.is_topped_up))
    }
  }

  print
}

fn stirred(print: u64, part: Int) -> u64 {
  spread = (print ^ u64(part)) *% 0x9E3779B97F4A7C15
  mixed = (spread ^ (spread >> 29)) *% 0xBF58476D1CE4E5B9
  mixed ^ (mixed >> 32)
}
