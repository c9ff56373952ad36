import ../desk
import ../words/curing

// What's cured, and what's left.
pub view Standing() {
  so_far = desk.progress else return

  <p class="standing">{curing.standing(so_far)}</p>
}
