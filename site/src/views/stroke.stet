import ../drawing/marks
import ../rules/look { Look }

// A test stroke on a scrap of paper. The words beside it say what it shows.
pub view Stroke(look: Look, seed: Int = 1) {
  live layers = marks.layers(look, seed)

  <svg class="stroke" viewBox="0 0 240 160" data-look={look} aria-hidden="true">
    for i, layer in @layers key i { <path class={layer.paint} d={layer.path}/> }
  </svg>
}
