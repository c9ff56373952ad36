import ../rules/helpers { make_move, sitting }
import ../rules/plan

data Dish { ink: Int = 0, water: Int = 0, stock: Int = 0 }

// Someone who has nothing to go by but the sentences. `wet_pens` have been in the dish.
type Apprentice {
  dish: Dish = Dish {},
  wet_pens: Set<Source> = Set(),
  has_borrowed_pen: Bool = false,
  has_borrowed_paper: Bool = false,
  pen: Source? = none,
  is_dipped_in_dish: Bool = false,
  paper: Source? = none,
}

// She knows these sentences word for word, and none of them puts anything in the inkwell. Any other
// fails the test, so a new one has to be added here, along with what it does.
fn Apprentice.follow(edit self, task: Str) {
  count = task.words().list().filter_map(word => word.to_int()).first() else 0
  drops = if count == 1 { "1 drop" } else { "{count} drops" }
  if task == "With a clean dropper, put {drops} of ink from the inkwell in a clean, dry dish." {
    if @dish != Dish {} { panic("she wasn't told what to do with the old sample") }
    @dish.ink = count
  } else if task
      == "With a clean dropper, add {drops} of ink from the inkwell to the dish, and stir." {
    @dish.ink += count
  } else if task == "Add {drops} of water to the dish, and stir." {
    @dish.water += count
  } else if task == "Add {drops} of stock to the dish, and stir." {
    @dish.stock += count
  } else {
    match task {
      "Throw the old sample away, and rinse the dish. Don't pour it back." => @dish = Dish {}
      "Throw the old sample away, if you mixed one, and rinse the dish. Don't pour it back." => @dish = Dish {}
      "Borrow a reed of about the same width that's known to write well." =>
        @has_borrowed_pen = true
      "Borrow a scrap of coated paper that's known to take ink well." => @has_borrowed_paper = true
      "Wipe your own pen clean, and dip it in the inkwell." => @wipe_and_dip(:own, false)
      "Wipe your own pen clean, and dip it in the dish." => @wipe_and_dip(:own, true)
      "Wipe the borrowed pen clean, and dip it in the inkwell." => @wipe_and_dip(:borrowed, false)
      "Wipe the borrowed pen clean, and dip it in the dish." => @wipe_and_dip(:borrowed, true)
      "Write the stroke on your own paper." => @paper = :own
      "Write the stroke on the borrowed paper." => @paper = :borrowed
      "Take the ink, pen and paper that gave you trouble." => {
        @pen = :own
        @is_dipped_in_dish = false
      }
      "Write the letter nun as on the cards, or any long curve and a dot, and let it dry." => {
        if @wet_pens.has(:own) { panic("her pen carried a sample into the inkwell") }
        @paper = :own
      }
      else => panic("she doesn't know this sentence: {task}")
    }
  }
}

fn Apprentice.wipe_and_dip(edit self, pen: Source, is_in_dish: Bool) {
  if is_in_dish { _ = @wet_pens.add(pen) } else { _ = @wet_pens.swap_remove(pen) }
  @pen = pen
  @is_dipped_in_dish = is_in_dish
}

// Does what the page says for the next trial, which has to leave her with just what was planned.
fn Apprentice.prepare(edit self, notebook: Notebook) {
  :write(step) = plan.next(notebook) else return
  @pen = none
  @paper = none
  for task in brief(step, notebook).tasks { @follow(task) }

  expect @pen == step.setup.pen and @paper == step.setup.paper
  expect @pen == :own or @has_borrowed_pen
  expect @paper == :own or @has_borrowed_paper
  expect @is_dipped_in_dish == (step.setup.sample is not none)
  if step.setup.sample is some(mix) {
    expect @dish
      == if mix.additive == :water {
        Dish { ink: mix.ink, water: mix.added }
      } else {
        Dish { ink: mix.ink, stock: mix.added }
      }
  }
}

test "following the words sets up each trial as planned, and never alters the inkwell" (seed: Int) {
  set_time_limit(120s)

  var apprentice = Apprentice {}
  apprentice.prepare(Notebook())
  for (before, move) in sitting(seed) {
    var notebook = copy before
    make_move(edit notebook, move)
    if move == :spill { apprentice.dish.water += 1 }

    // She does the tasks as soon as she sees them, even if she then changes an earlier answer.
    if notebook != before { apprentice.prepare(notebook) }
  }
}
