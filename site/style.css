@import "stet/look";

@palette { color: #f7b733 }

:root {
  --cream: #fff4dc;
  --ink: #2a1a2e;
  --fair-red: #d9433f;
  --gold: #ffcf4d;
  --radius: 12px;
  --font-sans: ui-rounded, "Nunito", "Trebuchet MS", system-ui, sans-serif;
  --font-heading: "Cooper Black", "Rockwell", Georgia, serif;
}

html { background: #1c1533; }

/* Each basket has a color, which is used wherever the basket is named. */
.of-crown { --color: #ffd23f; }
.of-moon { --color: #b9a7ff; }
.of-rocket { --color: #ff8a5c; }
.of-star { --color: #7ee8fa; }
.of-anchor { --color: #6aa5ff; }
.of-bell { --color: #e58cff; }
.of-clover { --color: #6fdc7a; }
.of-heart { --color: #ff8fb8; }
.of-fish { --color: #3fd6bd; }
.of-sun { --color: #ffb13d; }
.of-apple { --color: #ff6464; }

/* So does each seat. The second is the player's. */
.seat-0 { --color: #ff8f9c; }
.seat-1 { --color: var(--gold); }
.seat-2 { --color: #74c7ff; }
.seat-3 { --color: #9be38a; }

/* The stage is as large as the window's height allows, with a column on either side. */
.fair {
  --stage-width: clamp(26rem, (100dvh - 2rem) * 700 / 830, 52rem);
  display: grid;
  grid-template-columns: minmax(15rem, 20rem) minmax(0, var(--stage-width)) minmax(15rem, 20rem);
  justify-content: center;
  align-items: start;
  gap: 1.25rem;
  min-height: 100dvh;
  padding: 1rem;
  background: radial-gradient(120% 90% at 50% 0, #45285e, #1c1533 65%);
}

.column { display: grid; gap: 0.9rem; }
.panel h2 { margin: 0; font: 700 0.78rem var(--font-sans); letter-spacing: 0.09em; text-transform: uppercase; color: var(--muted-foreground); }
.panel { display: grid; gap: 0.75rem; padding: 1rem; border: 1px solid #ffffff1c; border-radius: 14px; background: #ffffff0d; }

h1 { margin: 0; font-size: 1.5rem; line-height: 1.05; color: var(--cream); }
h1 em { display: block; font-size: 1.55em; font-style: normal; color: var(--gold); text-shadow: 0 3px 0 #a3282c; }

@media (prefers-reduced-motion: reduce) {
  *, ::before, ::after { animation: none !important; transition: none !important; }
}
