<svg xmlns="http://www.w3.org/2000/svg" viewBox="0 0 1600 260" preserveAspectRatio="none">
  <path fill="#4a2740" d="M0 150l30-20 14-90h90l12 70 70 50h230l40-60h130l30 70h520l50-40 12-70h60l14 80 90 20 60-30 16-110h84l12 80 26 20v140H0z"/>
  <path fill="#381f39" d="M0 200q200-70 430-10t440-10 420 10 310-20v90H0z"/>
  <path fill="#27182f" d="M0 230q260 25 500-8t560 8 540-10v40H0z"/>
</svg>
