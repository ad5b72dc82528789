// The drawing of a compass.
import ./physics { Needle }

// `marked` is what the needle would show if there were only the poles that the player has marked.
pub view Compass(needle: Needle, marked: Needle? = none) {
  <svg class="compass" class.agrees={marked == needle} viewBox="-50 -50 100 100" aria-hidden="true">
    <circle class="shadow" cy="3" r="43"/>
    <circle r="42" fill="url(#brass)"/>
    <circle class="dial" r="36"/>
    for eighth in 0..8 {
      <line class="tick" y1="-35" y2="-30" transform="rotate({eighth * 45})"/>
    }
    if needle.is_balanced() {
      <g class="balanced"><circle class="ring" r="17"/><circle r="7"/></g>
    } else {
      <g class="needle" transform="rotate({bearing(needle)})">
        <g class="swing">
          <path class="tail" d="M-5 0L0 23L5 0Z"/>
          <path class="tip" d="M0-33L10 3L0-1L-10 3Z"/>
          <path class="glint" d="M0-33L0-1L-10 3Z"/>
        </g>
      </g>
      <circle r="4" fill="url(#brass)"/>
    }
    if marked == needle {
      <g class="seal" transform="translate(33 -33)">
        <circle r="10"/><path d="M-4.5 0L-1 3.5L4.5-3.5"/>
      </g>
    } else if marked is some(other) and not other.is_balanced() {
      <path class="pip" d="M0-51L9-37H-9Z" transform="rotate({bearing(other)})"/>
    }
  </svg>
}

// Degrees clockwise from straight up.
fn bearing(needle: Needle) -> Int {
  F64(needle.across).atan2(F64(-needle.down)).to_degrees().round().to_int_clamped()
}

// Every compass shares this paint, so it's drawn once on the page.
pub view Brass() {
  <svg class="sr-only" aria-hidden="true">
    <linearGradient id="brass" x2="1" y2="1">
      <stop offset="0.1" stop-color="#f6e2a4"/>
      <stop offset="0.5" stop-color="#c69a45"/>
      <stop offset="0.9" stop-color="#7d5a1e"/>
    </linearGradient>
  </svg>
}
