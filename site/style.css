@import "stet/look";

@palette { color: #e9b850; gray: warm }

:root {
  --font-heading: Rockwell, "Rockwell Nova", "Roboto Slab", "DejaVu Serif", Georgia, serif;
  --brass: #e9b850;
  --paper: #f1e4c6;
  --ink: #33261a;
}

body { margin: 0; background: #1b1512 }

.page {
  display: flex;
  flex-direction: column;
  min-height: 100dvh;
}

main {
  flex: 1;
  display: flex;
  flex-direction: column;
}

/* Planks, under a lamp. */
.bench {
  position: relative;
  flex: 1;
  min-height: clamp(14rem, 100dvh - 8rem, 20rem);
  background:
    radial-gradient(ellipse 62% 95% at 50% 42%, #ffc98026, #0c0705a8),
    repeating-linear-gradient(#0000 0 128px, #0008 128px 131px, #ffffff12 131px 132px),
    url(./src/art/grain.svg),
    #59402d;
}

@media (height < 34rem) and (width >= 48rem) {
  .bench { min-height: 13rem }
}
