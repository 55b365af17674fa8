<svg xmlns="http://www.w3.org/2000/svg" viewBox="0 0 32 32" fill="none" stroke="#c8401f" stroke-width="2.5" stroke-linecap="round" stroke-linejoin="round">
  <path d="M10 30 16 9l6 21M12 23h8M8 3a9 9 0 0 0 0 12M24 3a9 9 0 0 1 0 12"/>
  <circle cx="16" cy="8" r="2" fill="#c8401f"/>
</svg>
