<svg xmlns="http://www.w3.org/2000/svg" viewBox="-16 -16 32 32">
  <circle r="16" fill="#150f26"/>
  <circle r="12.5" fill="none" stroke="#f6c15b" stroke-width="2" stroke-dasharray="8 3.22"/>
  <path d="M0 -8C3 -3 5 -1 5 2A5 5 0 0 1 -5 2C-5 -1 -3 -3 0 -8Z" fill="#ffb02e"/>
</svg>
