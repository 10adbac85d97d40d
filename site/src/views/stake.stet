// Whether this page's star is still to be had, and what would cost it.
import icons { Icon }
import ../attempt { Attempt }

pub view Stake(attempt: Attempt) {
  (state, reason) = if attempt.can_earn_star() {
    ("is still to be had", "A hint or a spoiled dinner would cost it.")
  } else {
    ("is gone", if attempt.is_spoiled { "A spoiled dinner cost it." } else { "A hint cost it." })
  }

  <p class="stake" class.gone={not attempt.can_earn_star()} aria-live="polite">
    <strong>
      <Icon name={if attempt.can_earn_star() { icons.star } else { icons.star_off }}/>
      "This page's star {state}."
    </strong>
    " "
    <span>{reason}</span>
  </p>
}
