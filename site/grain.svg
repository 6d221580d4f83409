<svg xmlns="http://www.w3.org/2000/svg" width="280" height="280">
  <!-- Specks of bare paper, where the ink didn't take. -->
  <filter id="grain" x="0" y="0" width="1" height="1" color-interpolation-filters="sRGB">
    <feTurbulence type="fractalNoise" baseFrequency="0.75" numOctaves="3" stitchTiles="stitch"/>
    <feColorMatrix values="0 0 0 0 0.97  0 0 0 0 0.945  0 0 0 0 0.89  4 0 0 0 -2.1"/>
  </filter>
  <rect width="280" height="280" filter="url(#grain)"/>
</svg>
