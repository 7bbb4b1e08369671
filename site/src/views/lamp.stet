// The clay lamp in the middle, on its pattern of petals.
const petals = 14

pub view Lamp() {
  <g aria-hidden="true">
    <radialGradient id="lamplight">
      <stop offset="0" stop-color="#ffcf70" stop-opacity="0.75"/>
      <stop offset="0.25" stop-color="#ff9a3c" stop-opacity="0.26"/>
      <stop offset="1" stop-color="#ff7a3c" stop-opacity="0"/>
    </radialGradient>
    <circle r="330" fill="url(#lamplight)"/>
    <circle class="mat" r="62"/>
    for petal in 0..petals {
      <path
        class="petal"
        d="M0-60Q12-47 0-34Q-12-47 0-60Z"
        transform="rotate({F64(petal) * 360.0 / F64(petals)})"
      />
    }
    <circle r="70" cy="-12" fill="url(#lamplight)"/>
    <path class="bowl" d="M-29 6Q-24 30 0 30Q24 30 29 6Z"/>
    <path class="trim" d="M-19 17Q0 27 19 17"/>
    <ellipse class="oil" cy="6" rx="28" ry="6"/>
    <g class="flame">
      <path fill="#ffa62b" d="M0-38C5-25 13-17 13-7A13 13 0 0 1-13-7C-13-17-5-25 0-38Z"/>
      <path fill="#fff6d2" d="M0-22C3-14 7-9 7-3A7 7 0 0 1-7-3C-7-9-3-14 0-22Z"/>
    </g>
  </g>
}
