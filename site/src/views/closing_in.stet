// Draws the range of mixes as it narrows, with a row for each sample.
import ../desk
import ../rules/dilution { largest_share, share }
import ../rules/narrowing { Attempt, Search }
import ../words/names { look_title, proportions }

fn percent(amount: Int) -> F64 { (100.0 * F64(amount) / F64(largest_share)).round_to(1) }

pub view ClosingIn() {
  live planned = if desk.next is :write(step) { some(step) } else { none }
  live searches = narrowing.searches(desk.notebook.trials, @planned)

  if @searches.is_empty() { return }

  <section class="closing-in part stack">
    <header>
      <h3>"Closing in"</h3>
      <p class="muted">
        "Each bar spans the mixes that hadn't been ruled out on that pen and paper."
      </p>
    </header>
    for search in @searches { <Chart search={search}/> }
  </section>
}

view Chart(search: Search) {
  <div class="chart stack" data-additive={search.additive}>
    <h4>"With {search.additive.name}"</h4>
    <ol>
      for attempt in search.attempts key attempt.number { <Row attempt={attempt}/> }
    </ol>
    <div class="scale" aria-hidden="true">
      <span>"No {search.additive.name}"</span>
      <span>"Two parts {search.additive.name}"</span>
    </div>
  </div>
}

view Row(attempt: Attempt) {
  live low = attempt.left.low

  // Answers that contradict each other can leave nothing open around a retest.
  live high = max(@low, attempt.left.high else largest_share)

  <li
    class.planned={attempt.look is none}
    class.clean={attempt.look == :clean and not attempt.is_topped_up}
  >
    <b>"{attempt.number}. {if attempt.look is some(look) { look_title(look) } else { "Next" }}"</b>
    <div class="track" aria-hidden="true">
      <span
        class="open"
        style.left="{percent(@low)}%"
        style.width="{percent(@high - @low)}%"
      ></span>
      <span class="nokta" style.left="{percent(share(attempt.mix))}%"></span>
    </div>
    <span class="mix">{proportions(attempt.mix)}</span>
    if attempt.look == :clean and attempt.is_topped_up {
      <small class="muted">"Topped up, so this stroke doesn't count by itself."</small>
    } else if attempt.replaced_by is some(at) {
      <small class="muted">"Topped up, so trial {at + 1}'s answer replaces this one."</small>
    }
  </li>
}
