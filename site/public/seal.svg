<svg xmlns="http://www.w3.org/2000/svg" viewBox="0 0 48 48">
  <!-- The Hangul for "dol", drawn as strokes so that it needs no Korean font. -->
  <rect width="48" height="48" rx="11" fill="#b83a3f"/>
  <path d="M33 9H15v8h18M24 17v5M10 22.5h28M15 28h18v5.5H15V39h19" fill="none" stroke="#fff8ec" stroke-width="2.8" stroke-linecap="round" stroke-linejoin="round"/>
</svg>
