<svg xmlns="http://www.w3.org/2000/svg" viewBox="0 0 32 32" fill="none" stroke-width="3">
  <path stroke="#ff48b0" d="M18 5v26M5 18h26M10 18a8 8 0 1 0 16 0a8 8 0 1 0-16 0"/>
  <path stroke="#1660b0" d="M14 1v26M1 14h26M6 14a8 8 0 1 0 16 0a8 8 0 1 0-16 0"/>
</svg>
