<svg xmlns="http://www.w3.org/2000/svg" viewBox="0 0 32 32" stroke-linecap="round">
  <path d="M5 5L16 22" stroke="#2395e7" stroke-width="6"/>
  <path d="M26 6L16 22" stroke="#e94d35" stroke-width="10"/>
  <circle cx="16" cy="22" r="8" fill="#fffdf8" stroke="#d9a441" stroke-width="3"/>
</svg>
