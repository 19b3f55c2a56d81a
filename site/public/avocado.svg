<svg xmlns="http://www.w3.org/2000/svg" viewBox="-6 0 52 52">
  <path fill="#e3e57d" stroke="#3f6b21" stroke-width="4" d="M20 2c6 0 8.5 5.5 10 11.5C31.5 19.5 38 24.5 38 33.5 38 43.5 30 50 20 50S2 43.5 2 33.5c0-9 6.5-14 8-20C11.5 7.5 14 2 20 2z"/>
  <ellipse fill="#8a4b23" cx="20" cy="34" rx="8" ry="9"/>
</svg>
