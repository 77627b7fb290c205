<svg xmlns="http://www.w3.org/2000/svg" width="1500" height="50" viewBox="0 0 1500 50">
  <circle cx="905" cy="27" r="17" fill="#fff0b8"/>
  <path fill="#6b3a50" d="M0 50V30l60-3 16-13h70l14 13 150 3 20-9 4-11h14l5 12 30 7 190 1 30-8 8-9h110l10 10 60 8h180l20-10 5-12h36l4 9h8l2-8h7l6 13 50 7h170l20-13h90l24 13h88v20z"/>
  <path d="M470 50V5m-9 5h18m-16 5h14M1180 50V9m-7 5v5q0 4 7 4m7-11v4q0 4-7 4" fill="none" stroke="#33202c" stroke-width="2.5" stroke-linecap="round"/>
</svg>
