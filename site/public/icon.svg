<svg xmlns="http://www.w3.org/2000/svg" viewBox="-16 -16 32 32">
  <circle r="15" fill="#a5a8ff"/>
  <path d="M0-15a15 15 0 0 1 0 30z" fill="#5b4bd6" transform="rotate(35)"/>
</svg>
