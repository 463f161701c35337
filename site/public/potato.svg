<svg xmlns="http://www.w3.org/2000/svg" viewBox="0 0 32 32">
  <path d="M3 19C1 11 9 9 14 7s14-3 15 5-5 10-9 12S5 28 3 19Z" fill="#d3a263" stroke="#6b4226" stroke-width="2" stroke-dasharray="4 2"/>
  <path d="M10 17h.1M18 12h.1M21 18h.1" stroke="#6b4226" stroke-width="2.5" stroke-linecap="round"/>
</svg>
