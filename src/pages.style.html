<style>
:root { --gutter: clamp(0.75rem, 2.5vw, 2rem); --maroon: #7a1f24; --faint: #6a5c4c; }

/* Tibetan stacks letters above and below the line, so lines are tall. */
body {
  margin: 0;
  background: #faf6ee;
  color: #2b2118;
  font: 1rem/1.7 Georgia, "Noto Serif", "Noto Serif Tibetan", Jomolhari, Kailasa,
    "Microsoft Himalaya", serif;
}

/* A title or a name keeps its spaces, wraps however long it is, and can't reorder its neighbors. */
.typed { white-space: pre-wrap; overflow-wrap: anywhere; unicode-bidi: isolate; }

header { padding: 1.25rem var(--gutter); border-top: 0.5rem solid var(--maroon); }
header p { margin: 0; }
h1 { margin: 0; color: var(--maroon); font-size: clamp(1.5rem, 4vw, 2.25rem); }
h2 { margin: 0.75rem 0 0; color: var(--faint); font-size: 0.9rem; }
ul { display: flex; flex-wrap: wrap; gap: 0 1.25rem; margin: 0; padding: 0; list-style: none; }
.counts { margin: 0.5rem 0; color: var(--faint); }
header .note { margin-top: 0.5rem; padding-left: 0.75rem; border-left: 0.25rem solid #d9a227; }
nav ul { max-height: 8rem; overflow-y: auto; }
nav a { display: block; padding: 0.25rem 0; color: var(--maroon); }

main { padding: 0 var(--gutter) 3rem; }
figure { margin: 0 0 1.25rem; scroll-margin-top: 0.5rem; break-inside: avoid; }
figcaption { margin-bottom: 0.25rem; color: var(--faint); font-size: 0.9rem; }
figure:target b { color: var(--maroon); text-decoration: underline; }
.mark { margin-left: 0.5rem; padding: 0.1rem 0.5rem; background: #f6e2b0; color: #4d3506; }

/* A picture has a leaf's shape until it's fetched, and then its own. Without that, every picture
   would be near the top of the page, and so would be fetched at once. */
img, .gap { display: block; box-sizing: border-box; width: 100%; aspect-ratio: auto 6 / 1; }
img { height: auto; background: #eee6d6; }
.gap { display: grid; place-items: center; border: 2px dashed #b3a48c; color: var(--maroon); }

@media screen and (max-width: 56rem) {
  main { padding-inline: 0; }
  figcaption { padding-inline: var(--gutter); }
}

@media print {
  body { background: none; }
  header, main { padding-inline: 0; }
  nav ul { max-height: none; }
  .mark { border: 1px solid; }
  img { max-height: 85vh; object-fit: contain; background: none; }
}
</style>
