// A model of the plan while no clean stroke counts. It forgets enough that longest_run.stet can try
// every run, and where it has forgotten, it allows each choice.
// It takes a check and the stroke that it checks for one trial, with the check's answer, and a run
// has one check at most. So no real run is more than one trial longer than its longest.
// It steps as far as the first retest, and `most_from_retest` counts the rest.
// sketch.tests checks that it allows what the plan does.
import /site/src/rules/dilution { Bracket, additive_for, share }
import /site/src/rules/look { Lean, Look }
import /site/src/rules/mix { Additive, Mix }
import /site/src/rules/setup { Setup, Source, own_setup }
import ./sketch_retests { Failure, Tail, tail_of, with_failure }

// Whose pen and paper a stroke is written with.
table Tools      | pen: Source | paper: Source {
  both_own       | :own        | :own
  borrowed_pen   | :borrowed   | :own
  borrowed_paper | :own        | :borrowed
  both_borrowed  | :borrowed   | :borrowed
}

// Mixes that write alike are the same Ink. Unmixed ink counts as a mix with no water.
data Ink { share: Int, additive: Additive }

// A stroke with her own pen or paper. The same look on the same ink sends the mixing back there.
data Stroke { ink: Ink, tools: Tools, look: Look }

// The shares that a search has left lie between these.
pub data Span { low: Int, high: Int }

type Stage = blank | first | borrowing | mixing

// `spans` has a search for each Tools and Additive. `failures` has each additive's samples on the
// borrowed things, until there can be no more and `tails` has what they come to.
pub type Sketch {
  stage: Stage = :blank,
  last: Setup = own_setup,
  look: Look = :clean,
  sample: Mix? = none,
  spans: [[Span; 2]; 4] = [[open; 2]; 4],
  has_run_out: Bool = false,
  pub readonly unmixed: Lean? = none,
  can_ink_split: Bool = false,
  can_ink_bead: Bool = false,
  strokes: List<Stroke> = [],
  is_topped_up: Bool = false,
  failures: [List<Failure>; 2] = [[], []],
  tails: [Tail?; 2] = [none, none],
}

// The next mix for each span and dish, and the tail of each search, which are the slow parts.
pub data Memo {
  mixes: Map<(Span, Additive, Mix?), Mix?> = Map(),
  tails: Map<List<Failure>, Tail> = Map(),
}

pub const open = Span { low: 0, high: dilution.whole_share }

// A finished search forgets its shares. On the borrowed things, it keeps whether one fell short.
const finished = Span { low: 0, high: 0 }
const finished_short = Span { low: 1, high: 0 }

// The tools that include a pen or paper of her own.
const with_her_own = [Tools.both_own, :borrowed_pen, :borrowed_paper]
const ink_alone = Setup { pen: :borrowed, paper: :borrowed, sample: none }

pub fn Sketch.new() -> Sketch { Sketch {} }

// After the first stroke, looks that aren't told apart here stand for each other.
pub table kind_of(look: Look) -> Look {
  :ragged or :dry or :clotted     => :dry
  :feathered or :flooded or :pale => :flooded
  _                               => look
}

fn tools_of(setup: Setup) -> Tools {
  if setup.pen == :borrowed {
    if setup.paper == :borrowed { :both_borrowed } else { :borrowed_pen }
  } else {
    if setup.paper == :borrowed { :borrowed_paper } else { :both_own }
  }
}

fn ink_of(setup: Setup) -> Ink {
  mix = setup.sample else return Ink { share: 0, additive: :water }
  Ink { share: share(mix), additive: mix.additive }
}

fn Span.has(self, tried: Int) -> Bool { @low < tried < @high }

fn Span.has_fallen_short(self) -> Bool { @low > 0 }

fn Span.is_finished(self) -> Bool { @high == 0 }

fn Sketch.span(self, tools: Tools, additive: Additive) -> edit Span {
  @spans[Int(tools)][Int(additive)]
}

pub fn next_mix(edit memo: Memo, span: Span, additive: Additive, dish: Mix?) -> Mix? {
  key = (span, additive, dish)
  if memo.mixes.get(key) is some(known) { return known }
  high = if span.high == open.high { none } else { some(span.high) }
  mix = Bracket { additive, low: span.low, high }.next_pour(dish)?.1
  memo.mixes[key] = mix
  mix
}

// What the next trial may be written with, whether or not the dish was spilled.
pub fn Sketch.choices(self, edit memo: Memo) -> List<Setup> {
  if @stage == :blank { return [own_setup] }
  lean = @look.lean else panic("the sketch has no clean strokes")
  additive = @last.sample?.additive else additive_for(lean)
  tools = tools_of(@last)
  may_mix = @unmixed is not none or not @has_run_out
  var found = List<Setup>()
  if may_mix and (tools == :both_borrowed or not @must_borrow()) {
    @add_mixes(edit found, edit memo, tools, additive)
  }

  if found.is_empty() {
    if tools != :both_borrowed { return @loans() }
    first = additive_for(@unmixed else return [ink_alone])
    @add_mixes(edit found, edit memo, tools, first)
    if found.is_empty() and @is_turning(first) {
      @add_mixes(edit found, edit memo, tools, first.opposite())
    }
  }

  if may_mix and tools == :both_borrowed and @stage == :borrowing {
    for stroke in @strokes {
      if stroke.ink == ink_of(@last) and stroke.look == @look {
        @add_mixes(edit found, edit memo, stroke.tools, additive)
      }
    }
  }

  found
}

// Whether the samples send her on to the other additive, once the first has run out.
fn Sketch.is_turning(self, first: Additive) -> Bool {
  not @span(:both_borrowed, first).has_fallen_short()
    or @span(:both_borrowed, first.opposite()).has_fallen_short()
}

// The most trials that retests can lead to with none of them clean, once there are no choices left.
pub fn Sketch.most_from_retest(self, edit memo: Memo) -> Int {
  first = additive_for(@unmixed else panic("the inkwell is tried before any retest"))
  (its, other) = (@tail(first, edit memo), @tail(first.opposite(), edit memo))
  if @is_turning(first) { return its.most + other.most }
  max(its.most, if its.most_to_turn is some(count) { count + other.most } else { 0 })
}

fn Sketch.tail(self, additive: Additive, edit memo: Memo) -> Tail {
  @tails[Int(additive)] else tail_of(@failures[Int(additive)], edit memo)
}

fn Sketch.must_borrow(self) -> Bool {
  if @stage == :first { return @look is not :clotted | :pale }
  @stage == :borrowing
    or (@look == :split and not @can_ink_split)
    or (@look == :beaded and not @can_ink_bead)
}

fn Sketch.loans(self) -> List<Setup> {
  (pen, paper) = (@last.with_borrowed(:pen), @last.with_borrowed(:paper))
  if @last.pen == :borrowed { return [paper] }
  if @last.paper == :borrowed or @look.lean == :too_thick { return [pen] }
  if @look == :beaded { [paper] } else { [pen, paper] }
}

fn Sketch.add_mixes(
  self,
  edit found: List<Setup>,
  edit memo: Memo,
  tools: Tools,
  additive: Additive,
) {
  for dish in [@sample, none] {
    mix = next_mix(edit memo, @span(tools, additive), additive, dish) else return
    setup = Setup { pen: tools.pen, paper: tools.paper, sample: mix }
    if not found.has(setup) { found.push(setup) }
  }
}

pub fn Sketch.record(edit self, edit memo: Memo, setup: Setup, look: Look) {
  tools = tools_of(setup)
  is_same_ink = ink_of(setup) == ink_of(@last)
  @stage = if @stage == :blank { :first } else if is_same_ink { :borrowing } else { :mixing }
  if not is_same_ink { @is_topped_up = could_top_up(@last.sample, setup.sample) }
  @last = setup
  @look = if @stage == :first { look } else { kind_of(look) }
  if setup == ink_alone { @unmixed = look.lean }
  if tools == :both_borrowed {
    if look == :split { @can_ink_split = true }
    if look == :beaded { @can_ink_bead = true }
  } else {
    stroke = Stroke { ink: ink_of(setup), tools, look: kind_of(look) }
    if not @strokes.has(stroke) { @strokes.push(stroke) }
  }

  if setup.sample is some(mix) and look.lean is some(lean) {
    @sample = mix
    if tools == :both_borrowed {
      needs_more = additive_for(lean) == mix.additive
      failure = Failure { share: share(mix), needs_more, is_topped_up: @is_topped_up }
      @failures[Int(mix.additive)] = with_failure(@failures[Int(mix.additive)], failure)
    }

    edit span = @span(tools, mix.additive)
    if additive_for(lean) == mix.additive {
      span.low = max(span.low, share(mix))
    } else {
      span.high = min(span.high, share(mix))
    }

    if next_mix(edit memo, span, mix.additive, none) is none {
      span = if tools == :both_borrowed and span.has_fallen_short() {
        finished_short
      } else {
        finished
      }

      @has_run_out = true
    }
  }

  @forget(edit memo)
}

// A sample that could have come of topping up is taken to, since a retest never shortens a run.
fn could_top_up(dish: Mix?, sample: Mix?) -> Bool {
  (some(before), some(mix)) = (dish, sample) else return false
  before.additive == mix.additive
    and mix.total() > before.total()
    and (mix.ink == before.ink or mix.added == before.added)
}

// Drops what can no longer make a difference, so that more runs meet.
fn Sketch.forget(edit self, edit memo: Memo) {
  if @unmixed is not none { @has_run_out = false }
  if @stage == :mixing and tools_of(@last) == :both_borrowed {
    @forget_her_own_things()
    for additive in Additive.all {
      if not @span(:both_borrowed, additive).is_finished() { continue }
      @tails[Int(additive)] = @tail(additive, edit memo)
      @failures[Int(additive)].clear()
    }
  }

  for at in reverse 0..@strokes.size {
    if not @may_send_back(@strokes[at]) { _ = @strokes.remove(at) }
  }

  @strokes.sort_by(it => (it.ink.share, Int(it.ink.additive), Int(it.tools), Int(it.look)))
}

// Once the ink has been changed on the borrowed things, the mixing stays there.
fn Sketch.forget_her_own_things(edit self) {
  for tools in with_her_own {
    for additive in Additive.all { @span(tools, additive) = finished }
  }

  @look = if @last.sample is none { @look } else { :dry }
  (@can_ink_split, @can_ink_bead) = (true, true)
  @strokes.clear()
  @is_topped_up = false
}

// A stroke can send the mixing back to its tools while their search goes on, if its ink is the one
// in use, or if a search with her own things may yet come to that.
fn Sketch.may_send_back(self, stroke: Stroke) -> Bool {
  ink = stroke.ink
  if @span(stroke.tools, ink.additive).is_finished() { return false }
  if ink == ink_of(@last) { return true }
  may_go_back = @unmixed is not none or not (@can_ink_split and @can_ink_bead)
  may_go_back and with_her_own.any(tools => @span(tools, ink.additive).has(ink.share))
}

// Tens of millions of sketches are too large to keep, so the search remembers this in their place.
pub fn Sketch.fingerprint(self) -> u64 {
  var print: u64 = 1
  for part in [
    Int(@stage),
    Int(tools_of(@last)),
    ink_of(@last).share,
    Int(ink_of(@last).additive),
    Int(@look),
    @sample?.ink else 0,
    @sample?.added else 0,
    Int(@sample?.additive else :water),
    if @unmixed is some(lean) { Int(lean) } else { 2 },
    Int(@has_run_out),
    Int(@can_ink_split),
    Int(@can_ink_bead),
    Int(@is_topped_up),
  ] {
    print = stirred(print, part)
  }

  for spans in @spans {
    for span in spans { print = stirred(print, span.low * 20_000 + span.high) }
  }

  for it in @strokes {
    for part in [it.ink.share, Int(it.ink.additive), Int(it.tools), Int(it.look)] {
      print = stirred(print, part)
    }
  }

  for at, tail in @tails {
    print = stirred(print, (tail?.most else 999) * 1000 + (tail?.most_to_turn else 999))
    for it in @failures[at] {
      print = stirred(print, 4 * it.share + 2 * Int(it.needs_more) + Int(it.is_topped_up))
    }
  }

  print
}

fn stirred(print: u64, part: Int) -> u64 {
  spread = (print ^ u64(part)) *% 0x9E3779B97F4A7C15
  mixed = (spread ^ (spread >> 29)) *% 0xBF58476D1CE4E5B9
  mixed ^ (mixed >> 32)
}
