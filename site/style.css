@import "stet/look";

@palette { color: #1f6b5c; gray: warm }

:root {
  --background: light-dark(#faf7f0, #191817);
  --font-size: 16px;
  --font-heading: "Iowan Old Style", Charter, Georgia, "Liberation Serif", serif;
  --radius: 10px;
}

h1 { font-size: clamp(1.8rem, 4vw, 2.4rem); line-height: 1.12 }
h2 { font: 700 1.4rem / 1.2 var(--font-heading) }

/* The layouts space these with gaps. */
h1, h2, h3, p { margin-block: 0 }

hgroup p { margin-top: 0.4rem }

input:user-invalid { border-color: var(--destructive) }

.brand { font-family: var(--font-heading); font-size: 1.15rem; line-height: 1.15 }
nav .badge { background: var(--warning-soft); color: var(--warning); font-weight: 700 }
.tools { --gap: 0; flex-wrap: nowrap }

/* On a tablet the steps are still in the bar, so the title and Share keep just their icons. */
@media (48rem < width < 60rem) {
  .wordmark, .tools .wide-only { display: none }
}

/* A neighbor has one color, on their house and on their share of every bill. */
.seat-0 { --seat: #d1603d }
.seat-1 { --seat: #3b7fb8 }
.seat-2 { --seat: #8f62b3 }
.seat-3 { --seat: #2f9277 }
.seat-4 { --seat: #c9578c }
.seat-5 { --seat: #a8821a }
.seat-6 { --seat: #85898f } /* This is for a guest. */

/* The way onward is at the bottom right of each screen, so notices keep to the left. */
.toasts { --toasts-inset: auto auto 1rem 1rem }
.toast { overflow-wrap: anywhere }

/* On a phone the steps are along the bottom, so notices go above them. */
@media (width <= 48rem) {
  .toasts { --toasts-inset: auto auto calc(4.25rem + env(safe-area-inset-bottom)) 1rem }
}

/* A control that gets the focus is scrolled clear of the link that floats over the questions. */
html:has(.way-back) { scroll-padding-bottom: 11rem }

.example-note { padding: 0.4rem 1rem; background: var(--selected); font-size: 0.9rem; text-align: center }

@media print {
  :root { --background: #fff }
  .shell > header, .example-note { display: none }
}
