<svg xmlns="http://www.w3.org/2000/svg" width="900" height="396">
  <filter id="grain" x="0" y="0" width="1" height="1">
    <feTurbulence type="fractalNoise" baseFrequency="0.004 0.16" numOctaves="3" stitchTiles="stitch"/>
    <feColorMatrix values="0 0 0 0 0  0 0 0 0 0  0 0 0 0 0  0.9 0 0 0 -0.28"/>
  </filter>
  <rect width="900" height="396" filter="url(#grain)"/>
</svg>
