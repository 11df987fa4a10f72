@import "stet/look";

/* The colors are beech forest, with the orange of a track marker for what needs attention. */
@palette { color: #2c5e45; gray: warm }

:root {
  --font-heading: "Iowan Old Style", "Palatino Linotype", Charter, Georgia, serif;
  --font-size: 0.9375rem;
  --marker: #c8481e;
  --sky: #e3edea;
}

@media screen and (prefers-color-scheme: dark) {
  :root { --marker: #f08a5d; --sky: #182629 }
}

main { overflow-wrap: break-word; --column-width: 20rem }
blockquote {
  margin: 0.25rem 0;
  padding-inline-start: 0.6rem;
  border-inline-start: 2px solid var(--border);
}
.after-name { margin-inline-start: 0.25rem }
.brand { font-family: var(--font-heading); font-size: 1.2rem; color: var(--primary-text) }
.account { text-decoration: none }
.short-form { max-width: 36rem }

.form-dialog { width: 32rem }
.field-pair { display: grid; grid-template-columns: 1fr 1fr; gap: 1rem }
.field-pair > * { min-width: 0 }
.under-choice { margin-top: -0.5rem; padding-inline-start: 1.5rem }
.party-field { --gap: 0.375rem }
input.combination {
  max-width: 11rem;
  height: 3rem;
  font: 600 1.4rem ui-monospace, monospace;
  letter-spacing: 0.3em;
}

/* This is for text that a person wrote, which may have line breaks. */
.written { white-space: pre-line }

/* A tile is a card that has a skyline along its top. */
.tiles {
  display: grid;
  grid-template-columns: repeat(auto-fill, minmax(min(19rem, 100%), 1fr));
  gap: 1.25rem;
  padding: 0;
  list-style: none;
}
.tiles:empty { display: none }
.tile {
  position: relative;
  display: flex;
  flex-direction: column;
  gap: 0;
  margin: 0;
  padding: 0;
  overflow: hidden;
}
.tile > .stack { flex: 1; padding: 1.1rem 1.25rem 1.25rem; --gap: 0.75rem }
.tile footer { margin-top: auto }
.covers-tile { color: inherit; text-decoration: none }
.covers-tile::after { content: ""; position: absolute; inset: 0 }
.tile:has(.covers-tile:hover) { border-color: var(--primary) }

.banner {
  overflow: hidden;
  border-radius: var(--radius);
  --skyline-height: clamp(6rem, 15vw, 12rem);
}
.facts { display: grid; grid-template-columns: 1fr; gap: 1.25rem }
.facts > div { display: grid; gap: 0.4rem }
.facts dt { color: var(--muted-foreground); font-size: 0.85rem }
.facts dd { margin: 0 }

.code-card { align-items: center; justify-items: center; padding-block: 2rem; text-align: center }
.code-card > button { align-self: center; justify-self: center }
.code-card > p { max-width: 30rem }
.code-card.locked .padlocks { filter: grayscale(1); opacity: 0.45 }
.level { align-items: stretch }
.change-card { display: flex; flex-direction: column }
.change-card > footer { justify-content: start; margin-top: auto }
.marked { border-inline-start: 4px solid var(--marker) }
.reminder {
  display: flex;
  flex-flow: row wrap;
  align-items: center;
  justify-content: space-between;
  gap: 0.75rem;
  padding-block: 0.75rem;
  font-weight: 500;
}
.reminder > * { margin: 0 }
.steps { display: grid; gap: 0.4rem; padding-inline-start: 1.4rem; list-style: decimal }
.differences { margin: 0.25rem 0; padding-inline-start: 1.2rem; list-style: disc }

@media print { .screen-only { display: none } }

/* These are for the screens that need no account. */
.porch {
  display: grid;
  grid-template-rows: 1fr auto;
  min-height: 100dvh;
  background: var(--sky);
  --skyline-height: max(9rem, 20vw);
}
.porch > main { width: min(26rem, 100%); margin: auto; padding: 2rem 1rem 0 }
.porch hgroup { text-align: center }
.porch .brand {
  display: flex;
  justify-content: center;
  align-items: center;
  gap: 0.5rem;
  font-size: 2rem;
}
.sign-in { width: 100%; max-width: 24rem; margin-inline: auto }
.signed-out { visibility: hidden }
.sign-in-again { width: 26rem; border: 0; background: none; box-shadow: none }
.sign-in-again[open] { display: grid; gap: 1rem }
.sign-in-again > .row { order: -1 }
.sign-in-again::backdrop { background: var(--background) }
