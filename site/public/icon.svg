<svg xmlns="http://www.w3.org/2000/svg" viewBox="0 0 32 32">
  <rect width="32" height="32" rx="6" fill="#d6402b"/>
  <path d="M4 6h17l5 8H4z" fill="#fffdf7"/>
  <path d="M21 6l5 8-15 12-5-8z" fill="#c9c1b2"/>
  <path d="M6 18h22v8H11z" fill="#ffeb99"/>
</svg>
