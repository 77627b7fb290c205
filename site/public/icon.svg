<svg xmlns="http://www.w3.org/2000/svg" viewBox="-16 -16 32 32">
  <circle r="14" fill="#b52a20" stroke="#c9d2da" stroke-width="4"/>
  <path d="M0-13 7.6 10.5-12.4-4h24.8L-7.6 10.5z" fill="#f2f5f8"/>
  <circle r="3" fill="#d99a28"/>
</svg>
