@import "stet/look";

@palette { color: #1d5f7a; gray: warm }

/* The map, its legend and the pole's diagrams share these colors. */
:root {
  --ink: light-dark(#22262a, #f1ede4);
  --paper: light-dark(#fbf8ef, #161b1a);
  --pull: light-dark(#8a2bc2, #d29bff);
  --guy: light-dark(#c26a00, #ffb53d);
  --fault: light-dark(#cf2020, #ff7a70);
  --clear: light-dark(#128a4a, #57d98f);
  --chosen: light-dark(#1273c4, #6cbcff);
  --unmapped: light-dark(#c2308f, #f07cc6);
  --needed: light-dark(#1d5f7a, #86cbe6);
}

/* Whatever is scrolled to, or takes the focus, stops clear of the notice that work isn't saved. */
:root:has(.unsaved) { scroll-padding-top: 4rem }

.workspace {
  display: grid;
  grid-template-columns: minmax(0, 1fr) 22rem;
  gap: 0.6rem 1rem;
  padding: 0 1rem;
}

.drawing-board { display: flex; flex-direction: column; gap: 0.6rem; min-width: 0 }

.map-frame { overflow: hidden; border-radius: var(--radius); box-shadow: 0 0 0 1px var(--border) }

@media screen and (max-width: 36rem) {
  .map-frame { margin-inline: -1rem; border-radius: 0 }
}

@media print, (max-width: 60rem) {
  .workspace { grid-template-columns: minmax(0, 1fr) }
}

@media print {
  .screen-only { display: none !important }
}
