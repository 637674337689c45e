<svg xmlns="http://www.w3.org/2000/svg" viewBox="-20 -21 40 40">
  <path d="M-13 15v-17q-6-3-4-9q3-6 17-6t17 6q2 6-4 9v17z" fill="#f0c581" stroke="#a8632a" stroke-width="4" stroke-linejoin="round"/>
  <rect x="-7" y="-8" width="14" height="14" rx="3" fill="#ffe45e"/>
</svg>
