// The parts that only the practice desk has.
import ../desk
import ../rules/setup { Setup }
import ../rules/trouble { Trouble }
import ../words/names { look_sign }
import ../words/secret
import ./stroke { Stroke }

// The stroke that the practice desk writes in a trial. It's never quite the one on a card.
pub view WrittenStroke(trouble: Trouble, setup: Setup, at: Size) {
  live look = trouble.look_of(setup)
  live seed = desk.practice_seed + at + 2

  <figure class="written" key={@seed}>
    <div class="paper" role="img" aria-label={look_sign(@look)}>
      <Stroke look={@look} seed={@seed}/>
    </div>
    <figcaption>"The practice desk wrote this for you."</figcaption>
  </figure>
}

pub view Disclosure(trouble: Trouble) {
  <div class="disclosure">
    <p><b>{secret.disclosure(trouble)}</b> " {secret.marking(trouble, desk.notebook.trials)}"</p>
    <button class="primary" on.click={desk.start_over()}>"Try another desk"</button>
  </div>
}
