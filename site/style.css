@import "stet/look";

/* Tailwind is here only so that a screen's size can be given a name, which any sheet then uses as
   `@variant sideways { … }`. This leaves out its classes and its theme. */
@import "tailwindcss/theme.css" layer(theme);
@theme { --*: initial }

/* The page has three layouts. test/layout.mjs tries both sides of every size that's named here.

   wide      The tools are beside the heading, and the panel is beside the cards, which takes 900 px.
   narrow    The heading, the tools, the picture, the cards and the panel are stacked.
   sideways  For a phone on its side. The panel is beside the picture, which takes 480 px, and the
             cards are below both. Such a screen is also wide or narrow, so these rules come last. */
@custom-variant wide (@media (min-width: 900px));
@custom-variant narrow (@media (max-width: 899px));
@custom-variant sideways (@media (max-height: 540px) and (orientation: landscape) and (min-width: 480px));
@custom-variant narrow-or-sideways { @variant narrow { @slot; } @variant sideways { @slot; } }

/* Under 560 px, or beside the heading, the tools fit in a row only without some of their icons. */
@custom-variant cramped-tools { @media (max-width: 559px) { @slot; } @variant sideways { @slot; } }

/* Under 600 px, or on a short screen, the picture is so small that its letters have to be larger. */
@custom-variant small-picture { @media (max-width: 599px), (max-height: 540px) { @slot; } }

/* Under 640 px, a heading that's beside the tools has no room for the crevasse's story. */
@custom-variant cramped-heading { @variant sideways { @media (max-width: 639px) { @slot; } } }

/* On the shortest screens, the chart and the checks close up. */
@custom-variant low (@media (max-height: 360px));
@custom-variant sideways-and-low { @variant sideways { @variant low { @slot; } } }

@palette { color: #ff7a3d; gray: cool }

:root {
  --night: #0b1530;
  --panel: #16244a;
  --edge: #2b3f73;
  --ink: #eef4ff;
  --faint: #a5b7dc;
  --amber: #ffc14d;
  --mint: #5fe0b0;
  --thrust: #ff5f1f;
  --blame: #ff3b5c;
  --nudge: #d9b3ff;
  --settle: 260ms ease-out;
  --radius: 10px;
  --font-heading: "Iowan Old Style", "Palatino Linotype", Palatino, Georgia, serif;
}

@media (prefers-reduced-motion: reduce) {
  :root { --settle: 0s }
}

/* The look's dialogs and menus are the same night blue as the rest. */
:root, .dark {
  --background: var(--night);
  --card: var(--panel);
  --popover: var(--panel);
  --border: var(--edge);
  --muted-foreground: var(--faint);
}

body { background: var(--night); color: var(--ink) }

/* The day goes round as the party climbs. */
.sky-1 { --zenith: #1d2a63; --midsky: #7a63a5; --horizon: #ffc19c; --far-range: #a983b4; --near-range: #4c4c8e; --starlight: 0.45 }
.sky-2 { --zenith: #174a96; --midsky: #4f93d4; --horizon: #d4ecf8; --far-range: #729bd0; --near-range: #3f6ba8; --starlight: 0 }
.sky-3 { --zenith: #2a1e58; --midsky: #b3527c; --horizon: #ffb367; --far-range: #9c5487; --near-range: #4a3474; --starlight: 0.3 }
.sky-0 { --zenith: #060c26; --midsky: #14305c; --horizon: #3a8b98; --far-range: #2f5484; --near-range: #1b3160; --starlight: 0.9 }

.game { display: grid; grid-template: auto minmax(10.2rem, 1fr) auto / minmax(0, 1fr); min-height: 100dvh; overflow: clip }

/* The scenery spills out of the stage, and the header and the bench are drawn over it. */
.stage { position: relative; min-height: 100px }
.game > header { position: relative; z-index: 1; display: grid; grid-template: "title tools" auto "title swap" 1fr / auto max-content; gap: 0.35rem 1rem; align-items: start; justify-content: space-between; padding: 1rem 1.5rem 0; pointer-events: none }
.game > header > * { pointer-events: auto }
.game > header hgroup { grid-area: title; display: grid; gap: 0.1rem; text-shadow: 0 1px 3px var(--zenith), 0 0 12px var(--zenith) }
.game > header h1 { font: 600 0.72rem var(--font-sans); letter-spacing: 0.18em; text-transform: uppercase; color: var(--amber) }
.game > header h2 { font: 600 1.9rem/1.15 var(--font-heading); color: var(--ink) }
.game > header p { margin: 0; color: var(--ink) }
.game > header .loads { font-size: 0.8rem }
.tools { grid-area: tools }
.swap { grid-area: swap; justify-self: end }
.count { opacity: 0.6 }
.dock { z-index: 1; display: grid; grid-template-columns: minmax(0, 1fr) 21rem; gap: 1.25rem; padding: 0.9rem 1.5rem 1rem; background: rgb(11 21 48 / 0.9); border-top: 1px solid var(--edge) }

@variant wide {
  .game { --heading-overlap: 5.8rem }
}

@variant narrow {
  .game > header { grid-template: "title" "tools" / minmax(0, 1fr); gap: 0.5rem; padding: 0.75rem 0.9rem 0 }
  /* Swap leader is in the corner beside the crevasse's name, where it takes no height. */
  .game { --swap-room: 3.7rem }
  .swap { grid-area: title }
  /* The picture gives up the room that a nudge takes, so that nothing is pushed off the screen. */
  .game { grid-template-rows: auto minmax(calc(min(50vw, 70dvh) - var(--nudge-room, 0px)), 1fr) auto }
  .game:has(.nudge.on) { --nudge-room: 2.15rem }
  .game > header h2 { margin-right: var(--swap-room); font-size: 1.45rem }
  .game > header p { font-size: 0.8rem }
  .game > header .loads { font-size: 0.72rem }
  .dock { grid-template-columns: minmax(0, 1fr); gap: 0.6rem; padding: 0.6rem 0.9rem 0.7rem }
}

/* No row is squeezed, so the page scrolls if they don't all fit. */
@variant sideways {
  .game { --heading-overlap: 0px; --swap-room: 4rem; grid-template: "head head" auto "stage panel" 1fr "bench bench" auto / minmax(0, 1fr) clamp(14rem, 32vw, 19rem) }
  .game > header { grid-area: head; display: flex; gap: 0.5rem; padding: 0.3rem 0.6rem }
  .game > header hgroup { display: flex; flex-wrap: wrap; gap: 0 0.6rem; align-items: baseline; line-height: 1.25 }
  .game > header h1 { position: absolute; clip-path: inset(50%) }
  .game > header h2 { margin-right: 0; font-size: 1.05rem }
  .game > header p, .game > header .loads { font-size: 0.7rem; line-height: inherit }
  .game > header .tools button { height: 2.1rem; min-height: 0 }
  /* Swap leader is under the heading, and the arch keeps to the right of it. */
  .swap { position: absolute; top: 100%; left: 0.6rem }
  .stage { grid-area: stage; margin-left: var(--swap-room) }
  .dock { display: contents }
  .bench, .panel { z-index: 1; padding: 0.4rem 0.6rem; background: var(--night) }
  .bench { grid-area: bench }
  .panel { grid-area: panel; border-top-left-radius: var(--radius) }
}

@variant cramped-heading {
  .game > header p:not(.loads) { display: none }
}

button:not(.primary, .plain, .ghost, .sortable-handle) { color: var(--ink); background: var(--panel); border-color: var(--edge) }
button:not(.primary, .plain, .ghost, .sortable-handle):hover { background: var(--edge) }
dialog header { display: flex; align-items: center; justify-content: space-between }
dialog header h2 { margin: 0; font: 600 1.6rem var(--font-heading) }

/* A toast lies over the picture's sky, or its chasm if that's short, since neither has a button.
   It scrolls with the picture, which takes overriding the widget's own style attribute. */
@supports (anchor-name: --picture) {
  .stage { anchor-name: --picture }
  .toasts { --right: calc(anchor(--picture right) + 0.6rem); --toasts-inset: calc(anchor(--picture top) + 0.3rem) var(--right) auto auto; max-width: calc(anchor-size(--picture width) - 1.2rem); position: absolute !important }

  @variant sideways {
    .toasts { --toasts-inset: auto var(--right) calc(anchor(--picture bottom) + 0.2rem) auto }
    .toast { padding-block: 0.15rem; font-size: 0.75rem; line-height: 1.25 }
  }
}

/* A browser that has no anchors can't find the picture, so there a toast is about where that would be. */
@supports not (anchor-name: --picture) {
  .toasts { --toasts-inset: 4rem 1rem auto auto }
  @variant wide { .toasts { --toasts-inset: 7.2rem 1rem auto auto } }
  @variant sideways { .toasts { --toasts-inset: 0.3rem auto auto 4.3rem } }
}

/* They all say the same, so one will do, and the Undo that it speaks of can't be used in a dialog. */
.toast:not(:last-child), dialog .toast { display: none }

/* The notice of a failed save has a row of its own at the page's foot, so that it covers nothing. */
.notices { z-index: 1; grid-column: 1 / -1; padding: 0.25rem 0.9rem; font-size: 0.85rem; font-weight: 700; color: var(--night); background: var(--amber) }
.notices > * { display: flex; gap: 0.8rem; align-items: center; justify-content: center }
.notices button { flex: none }
