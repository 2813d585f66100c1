@import "stet/look";

@palette { color: #f7b733 }

:root {
  --cream: #fff4dc;
  --ink: #2a1a2e;
  --fair-red: #d9433f;
  --gold: #ffcf4d;
  --radius: 12px;
  --font-sans: ui-rounded, "Nunito", "Trebuchet MS", system-ui, sans-serif;
  --font-heading: "Cooper Black", "Rockwell", Georgia, serif;
}

/* The fair is at dusk, so the look's grays give way to purples. */
.dark {
  --background: #1c1533;
  --card: #291f47;
  --popover: #291f47;
  --muted: #33285a;
  --secondary: #3b2f66;
  --accent: #4a3c7d;
  --border: #ffffff22;
  --muted-foreground: #c3b9da;
}

/* Wherever a friend's name shows, it keeps its spaces, and wraps if there's no other way to fit. */
.named { white-space: pre-wrap; overflow-wrap: anywhere; }

html { background: #1c1533; }

/* Each basket has a color, which is used wherever the basket is named. */
.of-crown { --color: #ffd23f; }
.of-moon { --color: #b9a7ff; }
.of-rocket { --color: #ff8a5c; }
.of-star { --color: #7ee8fa; }
.of-anchor { --color: #6aa5ff; }
.of-bell { --color: #e58cff; }
.of-clover { --color: #6fdc7a; }
.of-heart { --color: #ff8fb8; }
.of-fish { --color: #3fd6bd; }
.of-sun { --color: #ffb13d; }
.of-apple { --color: #ff6464; }

/* So does each seat. A solo player has the second. */
.seat-0 { --color: #ff8f9c; }
.seat-1 { --color: var(--gold); }
.seat-2 { --color: #74c7ff; }
.seat-3 { --color: #9be38a; }

/* The stage is as large as the window's height allows, with a column on either side. */
.fair {
  --stage-width: clamp(22rem, (100dvh - 2rem) * 700 / 830, 56rem);
  display: grid;
  grid-template:
    "masthead stage playing" auto
    "scoring stage playing" 1fr
    / minmax(17rem, 20rem) minmax(0, var(--stage-width)) minmax(17rem, 20rem);
  justify-content: center;
  align-items: start;
  gap: 0.9rem 1.25rem;
  min-height: 100dvh;
  /* The sides leave room for dots that spill past the stage. */
  padding: 1rem max(1rem, 1.6%);
  background: radial-gradient(120% 90% at 50% 0, #45285e, #1c1533 65%);
}
.fair > header { grid-area: masthead; display: grid; gap: 0.6rem; }
.stage { grid-area: stage; position: relative; container-type: inline-size; }
.still * { animation: none !important; }
.playing { grid-area: playing; }
.scoring { grid-area: scoring; }

h1 { margin: 0; font-size: 1.3rem; line-height: 1.05; color: var(--cream); }
h1 em { font-size: 1.45em; font-style: normal; color: var(--gold); text-shadow: 0 2px 0 #a3282c; white-space: nowrap; }
.fair > header p { margin: 0; line-height: 1.35; color: var(--muted-foreground); }
.tools { display: flex; flex-wrap: wrap; gap: 0.4rem; }

.column { display: grid; gap: 0.9rem; }
.panel { display: grid; gap: 0.75rem; padding: 0.9rem; border: 1px solid #ffffff1c; border-radius: 14px; background: #ffffff0d; }
.panel h2 { margin: 0; font: 700 0.78rem var(--font-sans); letter-spacing: 0.09em; text-transform: uppercase; color: var(--muted-foreground); }

@media (width < 70rem) {
  .fair {
    grid-template:
      "stage masthead" auto
      "stage playing" auto
      "stage scoring" 1fr
      / minmax(0, var(--stage-width)) minmax(17rem, 20rem);
  }
  .stage { position: sticky; top: 1rem; }
}

@media (width < 40rem), (width < 70rem) and (orientation: portrait) {
  .fair {
    grid-template: "masthead" "stage" "playing" "scoring" 1fr / minmax(0, max(20rem, (100dvh - 16rem) * 700 / 830));
    gap: 0.5rem;
    padding: 0.5rem max(0.5rem, 2.2%);
  }
  .stage { position: relative; top: 0; }
}

/* On a phone that's held sideways, the whole stage fits the height, with the scores on its shirts. */
@media (40rem <= width < 70rem) and (height < 30rem) {
  .fair { --stage-width: calc((100dvh - 1rem) * 700 / 830); gap: 0.5rem; padding-block: 0.5rem; }
  .stage { top: 0.5rem; }
  .panel { gap: 0.5rem; padding: 0.5rem; }
}

/* Most such phones have room for the scoreboard too. */
@media (50rem <= width < 70rem) and (height < 30rem) {
  .fair {
    grid-template:
      "scoring stage masthead" auto
      "scoring stage playing" 1fr
      / 15.5rem minmax(0, var(--stage-width)) 15.5rem;
  }
}

@media (width < 40rem), (width < 70rem) and (orientation: portrait), (width < 70rem) and (height < 30rem) {
  .fair > header { display: flex; flex-wrap: wrap; justify-content: space-between; align-items: center; gap: 0.4rem; }
  .fair > header p { display: none; }
  .column { gap: 0.5rem; }
  h1 { font-size: 0.9rem; }

  /* The buttons shrink to their icons, and keep their words for a screen reader. */
  .tools span { position: absolute; width: 1px; overflow: hidden; clip-path: inset(50%); }
}

@media (prefers-reduced-motion: reduce) {
  *, ::before, ::after { animation: none !important; transition: none !important; }
}
