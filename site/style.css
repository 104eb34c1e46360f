@import "stet/look";

@palette { color: #19b5b0 }

:root {
  --radius: 14px;
  --font-sans: ui-rounded, "Trebuchet MS", system-ui, sans-serif;
  --font-heading: var(--font-sans);
  --ink: #14293d;
  --gold: #ffcf4a;
  --aqua: #5ff5e0;
  background: #0b3a5a;
}

/* A phone stacks the header, the stage and the controls. A short window scrolls, so that the teeth
   stay big enough to tap. */
.game {
  position: relative;
  isolation: isolate;
  display: grid;
  grid-template: "header" auto "stage" minmax(21.5rem, 1fr) "controls" auto / minmax(0, 1fr);
  min-height: 100dvh;
  overflow: hidden;
  color: #f2fbff;
  background: none;
}

#picture { position: absolute; inset: 0; z-index: -1; width: 100%; height: 100% }

.stage-room { grid-area: stage; container-type: size; display: grid; place-items: center }
#stage { position: relative; outline: none }

.spares { position: absolute; inset-inline: 4% }

.tooth {
  position: absolute;
  min-width: 0;
  min-height: 0;
  border-radius: 45% 45% 12% 12%;
  background: none;
  touch-action: manipulation;
}

@media (hover: hover) {
  .tooth:hover { background: #ffffff24 }
}

.panel { display: grid; gap: 0.4rem; padding: 0.6rem 0.9rem 0.7rem; background: #0a2842 }
.panel :where(h1, h2, p) { margin: 0 }

header.panel {
  grid-area: header;
  grid-template: "title nav" "meal nav" "pearls pearls" / minmax(0, 1fr) auto;
  gap: 0;
  padding: 0.45rem 0.5rem 0.5rem 0.9rem;
}

h1 { grid-area: title; font-size: 0.8rem; font-weight: 700; line-height: 1.3 }
.panel > h2 { grid-area: meal; font-size: 1.05rem; font-weight: 800; line-height: 1.2; color: var(--aqua) }

.panel > .pearls {
  grid-area: pearls;
  display: flex;
  justify-content: space-between;
  margin: 0.3rem 0.4rem 0 0;
  font-size: min(0.8rem, 2.65vw);

  /* The goals share a line, so each keeps its parts close, and the room goes between them. */
  --pearl-gap: 0.35em;
}

.panel nav { grid-area: nav; display: flex; flex-wrap: nowrap; align-items: center; gap: 0 }
.panel nav button { padding-inline: 0.55rem; color: inherit }
.panel nav button:hover { background: #ffffff1a }

/* Only the icons show here, but a screen reader still finds the words. */
.panel nav span { position: absolute; clip-path: inset(50%); width: 1px; overflow: hidden }

.controls { grid-area: controls; grid-template-columns: minmax(0, 1fr) auto; column-gap: 0 }
.controls [role="status"] { grid-area: 1 / 1 / 2 / -1 }
.controls h2 { font-size: min(1.15rem, 5vw); font-weight: 800 }

/* There's room for three lines, so that the stage doesn't move when the message changes. The Trail
   button is beside them. */
.controls p {
  min-height: 3lh;
  margin-right: 3rem;
  font-size: min(0.92rem, 4vw);
  line-height: 1.25rem;
  color: #bfe0ee;
}

.open-trail { grid-area: 1 / 2; align-self: end; width: 2.75rem }
.controls .remark { color: var(--gold) }
.controls.stuck { background: #6d1330 }
.controls.stuck p { color: #ffe3ea }

.moves { grid-column: 1 / -1; display: grid; grid-template-columns: minmax(0, 1fr) repeat(4, 2.75rem); gap: 0.3rem }
.moves button, .open-trail { min-height: 3.1rem; padding: 0.2rem; touch-action: manipulation }

.moves button:not(.primary), .open-trail {
  flex-direction: column;
  gap: 0.15rem;
  font-size: 0.78rem;
  color: inherit;
  background: #ffffff1a;
  border-color: transparent;
}

.moves button:not(.primary):enabled:hover, .open-trail:hover { background: #ffffff30 }
.moves .primary { font-size: 1.05rem; line-height: 1.1; white-space: normal }

button.primary { color: var(--ink); background: var(--aqua); font-weight: 800 }

.controls .trail { display: none; grid-column: 1 / -1 }
.trail h3 { margin: 0 0 0.35rem; font-size: 0.85rem; font-weight: 700; color: #bfe0ee }
.trail h3:not(:first-child) { margin-top: 0.9rem }
.trail > small { display: block; color: #8fa9b8 }
.trail ol { display: flex; flex-wrap: wrap; gap: 0.35rem; margin: 0; padding: 0; list-style: none }
.trail li { margin: 0 }

.trail button {
  display: block;
  min-height: 2rem;
  padding: 0.1rem 0.65rem;
  border-radius: 1rem;
  font-size: 0.85rem;
  font-weight: 700;
  color: inherit;
  background: #ffffff1a;
  touch-action: manipulation;
}

.trail button:hover { filter: brightness(1.3) }
.trail button small { font-size: 0.75rem; font-weight: 400; color: inherit }
.eaten button { color: var(--gold) }
.tried .dead-end { color: #ffe3ea; background: #8c1c40 }
.tried .rare { color: #fff0c2; background: #6b5210 }

.pearls { display: grid; gap: 0.4rem; margin: 0; padding: 0; list-style: none }
.pearl { display: flex; align-items: center; gap: var(--pearl-gap, 0.5rem); margin: 0 }
.pearl small { margin-left: auto; font-size: inherit; font-weight: 700; color: inherit }
.pearl.missed { color: #8fa9b8 }
.pearl.missed .goal { text-decoration: line-through }

.pearl::before {
  content: "";
  flex: none;
  width: 1.1em;
  height: 1.1em;
  border-radius: 50%;
  box-shadow: inset 0 0 0 2px #ffffff55;
}

.pearl.earned::before {
  background: radial-gradient(circle at 35% 30%, white 15%, #efe2ff 50%, #b7a6d9);
  box-shadow: 0 0 8px #ffffff99;
}

dialog { color: #f2fbff; background: #0c2c47; border-color: #ffffff22; border-radius: 22px }
dialog.trail-sheet { border-radius: 22px 22px 0 0 }
dialog.trail-sheet .trail button { min-height: 2.5rem }
dialog.roomy { width: min(48rem, 100vw - 1.5rem); max-width: none }
dialog button:not(.primary, .ghost, .plain) { color: inherit; background: #ffffff1a; border-color: transparent }
dialog button.danger { color: #ffe3ea; background: #8c1c40 }
.sheet-heading { display: flex; flex-wrap: nowrap; align-items: center; justify-content: space-between }
.sheet-heading h2 { font-size: 1.35rem; font-weight: 800 }

.necklace-card { display: block; width: 100%; height: auto; border-radius: 14px }
.keepsake { display: grid; gap: 1.2rem; align-items: center }
.keepsake .stack { --gap: 0.5rem }
.keepsake .pearls { margin-bottom: 0.7rem }
.keepsake .earlier { margin: 0 0 0.4rem; font-size: 0.92rem; line-height: 1.35; color: var(--gold) }
.keepsake button { width: 100%; min-height: 2.6rem }

.help ol { display: grid; gap: 0.5rem; padding-left: 1.3rem }
.help b { color: var(--gold) }
.help kbd { color: white; background: #ffffff1a }
.help p { font-size: 0.9rem; line-height: 1.7; color: #bfe0ee }

.waters { display: grid; gap: 0.5rem }

.waters button {
  display: grid;
  justify-content: start;
  gap: 0.1rem;
  width: 100%;
  padding: 0.7rem 1rem;
  border-radius: 14px;
  text-align: left;
  color: white;
  background: linear-gradient(100deg, var(--from) 55%, var(--to));
}

.waters button:hover, .gallery button:hover { filter: brightness(1.15) }
.waters strong { font-size: 1.1rem }
.waters small { color: inherit }
.waters .lagoon { --from: #0c7490; --to: #3cc4c4 }
.waters .reef { --from: #2450a8; --to: #b4509a }
.waters .wreck { --from: #14504f; --to: #2f8583 }
.waters .abyss { --from: #0a0d2e; --to: #3b2a7a }
.waters .daily { --from: #55449a; --to: #f2a07b }

.unfinished h3 { margin: 0 0 0.5rem; font-size: 1.05rem; font-weight: 800 }
.unfinished ol { display: grid; gap: 0.4rem; margin: 0; padding: 0; list-style: none }
.unfinished li { display: flex; gap: 0.4rem; margin: 0 }

.go-on {
  display: grid;
  flex: 1;
  justify-content: start;
  gap: 0;
  padding: 0.4rem 0.25rem 0.4rem 1rem;
  border-radius: 14px;
  text-align: left;
  color: inherit;
  background: #ffffff1a;
}

.go-on small { color: #bfe0ee }
.unfinished button:hover { background: #ffffff30 }

.gallery { display: grid; grid-template-columns: repeat(auto-fill, minmax(9rem, 1fr)); gap: 0.7rem }
.gallery button { padding: 0 }

@media (min-width: 38rem) {
  .keepsake { grid-template-columns: 1fr 14rem }
}

/* A small phone on its side only has room for both panels on one side of the shark. */
@media (min-aspect-ratio: 5 / 4) and (34rem <= width < 49rem) {
  .game {
    grid-template: "stage header" auto "stage controls" minmax(0, 1fr) / minmax(0, 1fr) 18rem;
    height: 100dvh;
    min-height: 22rem;
  }

  .panel > .pearls { display: grid; justify-content: stretch; gap: 0; font-size: 0.8rem; --pearl-gap: 0.5rem }
  .controls { align-content: start; overflow-y: auto }
  .controls p { margin-right: 0 }

  /* Five buttons don't fit across, so the main one shares a row with Trail. */
  .moves { grid-row: 2; grid-template-columns: repeat(4, minmax(0, 1fr)) }
  .moves button, .open-trail { min-height: 2.75rem }
  .moves .primary { grid-column: 1 / -2 }
  .moves .primary + button { grid-column: 1 }
  .open-trail { grid-row: 2; align-self: start; z-index: 1; width: 3.825rem }
}

/* A wide window has a panel on each side of the shark. */
@media (min-aspect-ratio: 5 / 4) and (width >= 49rem) {
  .game {
    --side: clamp(14rem, 22vw, 19rem);
    grid-template: "header stage controls" minmax(0, 1fr) / var(--side) minmax(0, 130vh) var(--side);
    justify-content: center;
    column-gap: 1rem;
    height: 100dvh;
    min-height: 22rem;
    padding-inline: 1rem;
  }

  .panel, header.panel {
    align-self: start;
    gap: 0.9rem;
    max-height: calc(100% - 2rem);
    margin-top: 1rem;
    padding: 1.1rem;
    overflow-y: auto;
    border-radius: 20px;
    background: #08233ae0;
  }

  .moves { grid-template-columns: repeat(4, minmax(0, 1fr)) }
  .moves .primary { grid-column: 1 / -1; font-size: 1.15rem }
  .controls .trail { display: block }
  .controls p { margin-right: 0 }
  .open-trail { display: none }
  header.panel { grid-template: "title" "meal" "pearls" "nav" / minmax(0, 1fr) }
  h1 { font-size: clamp(1.1rem, 2.1vw, 1.7rem); font-weight: 800; line-height: 1.1 }
  .panel > h2 { font-size: 1.15rem }
  .panel > .pearls { display: grid; justify-content: stretch; margin: 0; font-size: 0.92rem; --pearl-gap: 0.5rem }
  .panel nav { display: grid; margin-inline: -0.5rem; padding-top: 0.5rem; border-top: 1px solid #ffffff22 }
  .panel nav button { justify-content: start }
  .panel nav span { position: static; clip-path: none; width: auto }

  /* The buttons stay put while the message above them changes length. */
  .controls [role="status"] { min-height: 8.75rem }
  .controls h2 { font-size: 1.35rem; line-height: 1.2; margin-bottom: 0.4rem }
}
