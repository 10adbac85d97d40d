<svg xmlns="http://www.w3.org/2000/svg" viewBox="-25 -31 50 50" stroke="#2e2418" stroke-width="2" stroke-linecap="round">
  <ellipse cy="-6" rx="23" ry="21" fill="#a9d468" stroke="#3a6422"/>
  <circle cx="-9" cy="-11" r="8" fill="white"/>
  <circle cx="9" cy="-11" r="8" fill="white"/>
  <circle cx="-8" cy="-11" r="2"/>
  <circle cx="10" cy="-11" r="2"/>
  <path d="M -7 3 q 7 7 14 0" fill="none"/>
</svg>
