<svg xmlns="http://www.w3.org/2000/svg" viewBox="0 0 32 32">
  <path d="M3 30V15a13 13 0 0 1 26 0v15z" fill="#a8482a"/>
  <path d="M8 30V17a8 8 0 0 1 16 0v13z" fill="#2b1612"/>
  <path d="M16 13c1 5 6 7 6 11a6 6 0 0 1-12 0c0-4 5-6 6-11z" fill="#ffb83d"/>
</svg>
