<svg xmlns="http://www.w3.org/2000/svg" viewBox="0 0 368 140" preserveAspectRatio="none">
  <filter id="grain" x="0" y="0" width="1" height="1">
    <feTurbulence type="fractalNoise" baseFrequency="0.3 0.012" numOctaves="3"/>
    <feColorMatrix values="0 0 0 0 0.02  0 0 0 0 0.01  0 0 0 0 0  1.3 0 0 0 -0.42"/>
    <feComposite operator="atop" in2="SourceGraphic"/>
  </filter>
  <g filter="url(#grain)">
    <path fill="#80705e" d="M1 140V9l7-6h30l7 6v131z"/>
    <path fill="#6f6355" d="M47 140V12l7-6h30l7 6v128z"/>
    <path fill="#5b7872" d="M93 140V7l7-6h30l7 6v133z"/>
    <path fill="#87725a" d="M139 140V5l14 6 5-7 9 9 16-3v130z"/>
    <path fill="#756858" d="M185 140V10l7-6h30l7 6v130z"/>
    <path fill="#84604e" d="M231 140V6l7-6h30l7 6v134z"/>
    <path fill="#6a6157" d="M277 140V13l7-6h30l7 6v127z"/>
    <path fill="#8a7a66" d="M323 140V8l7-6h30l7 6v132z"/>
  </g>
  <path d="M12 26h356M12 104h356" stroke="#2b2018" stroke-width="2.5" stroke-linecap="round" stroke-dasharray="0 23"/>
</svg>
