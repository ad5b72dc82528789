<svg xmlns="http://www.w3.org/2000/svg" viewBox="-16 -16 32 32">
  <circle r="14" fill="#fffcf2" stroke="#c69a45" stroke-width="4"/>
  <path d="M9-9L3 3L-3-3Z" fill="#c63d2f"/>
  <path d="M-9 9L3 3L-3-3Z" fill="#2563ad"/>
</svg>
