import ../rules/setup { Respect, Setup }
import ../words/names { choice_of }
import ./tools { ToolPicture }

// The ink, pen and paper for one trial, with the one that changes picked out.
pub view Bench(setup: Setup, changed: Respect?) {
  <ul class="bench" aria-label="What to write with">
    for respect in Respect.all {
      <li class.changed={changed == respect}>
        <ToolPicture setup={setup} respect={respect}/>
        <small>
          {respect.name}
          if changed == respect { " · changes" }
        </small>
        " "
        <b>{choice_of(setup, respect)}</b>
      </li>
    }
  </ul>
}
