@import "stet/look";
@import "./layout.css";

@palette { color: #f0a93b; gray: warm }

:root {
  color-scheme: dark;
  --font-size: 15px;
  --font-heading: Rockwell, "Roboto Slab", Georgia, "DejaVu Serif", serif;
  --font-radio: ui-monospace, Menlo, Consolas, "DejaVu Sans Mono", monospace;
  --amber: #ffc45c;
  --alarm: #ff8a76;
  --good: #86e0ad;
  --faded: #d3c3c9;
}

body {
  min-height: 100dvh;
  background:
    url(./horizon.svg) bottom / 100% 260px no-repeat,
    linear-gradient(#191630, #2d1e3c 45%, #8a4446) #191630;
}

p { margin: 0 }
h2 { font-family: var(--font-heading) }

dialog { background: #261d38 }
dialog > header { display: flex; align-items: center; gap: 12px }
dialog > header h2 { margin: 0 auto 0 0; font-size: 1.4rem }

.truck-1 { --truck: #ff7a66 }
.truck-2 { --truck: #62b8ff }
.truck-3 { --truck: #86d870 }
.truck-4 { --truck: #cf9dff }
.truck-5 { --truck: #fffaf0 }

@media (prefers-reduced-motion: reduce) {
  * { transition: none !important; animation: none !important }
}
