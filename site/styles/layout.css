/* The page fills the window, with the scene on the left and its notes on the right. */

body { background: var(--paper) }

.page {
  display: grid;
  grid-template-rows: auto minmax(0, 1fr);
  gap: 14px;
  max-width: 1500px;
  height: 100dvh;
  min-height: 620px;
  margin-inline: auto;
  padding: 16px 24px 22px;
}

.masthead { display: flex; flex-wrap: wrap; align-items: center; justify-content: space-between; gap: 8px 20px }
.masthead h1 { font-size: 1.75rem; line-height: 1.15 }
.masthead p { margin: 0; color: var(--muted-foreground) }

.room { display: grid; grid-template-columns: minmax(0, 1fr) 372px; gap: 20px; min-height: 0 }

.easel {
  display: flex;
  flex-direction: column;
  min-height: 0;
  border: 1px solid var(--rule);
  border-radius: 16px;
  background: var(--sheet);
}

.modes { flex: none; margin: 0; padding-inline: 16px }
.easel-face { display: flex; flex: 1; flex-direction: column; min-height: 0; margin: 0; padding: 0 }
.scene { position: relative; flex: 1; min-height: 0 }

.easel > .scene > #stage { border-radius: 15px 15px 0 0 }

/* The strip under the scene, which has the controls for whatever is going on there. */
.tray { display: flex; align-items: center; gap: 8px 16px; min-height: 64px; padding: 10px 14px }
.tray > * { flex: none }
.transport { --gap: 6px }
.transport button:not(.icon) { min-width: 6.4em }
.tray .hint { flex: 1; margin: 0; color: var(--muted-foreground); line-height: 1.35 }
.tray .hint.is-refusal { color: var(--destructive); font-weight: 600 }

/* The tools leave no room beside them for a hint. */
.tools { flex-wrap: wrap; justify-content: center }
.tools .hint { flex-basis: 100%; text-align: center }

/* It keeps one height whatever it says, so an offer can't resize the stage under the pointer. */
.finish { display: flex; flex-wrap: wrap; align-items: center; justify-content: center; gap: 4px 16px; padding: 8px 14px; background: color-mix(in srgb, #2563c9 12%, var(--sheet)); outline: none }
.finish > p { display: flex; flex: 1 1 19rem; align-items: center; min-height: 4.05em; margin: 0; line-height: 1.35 }
.finish > .row { --gap: 6px; flex: 0 1 21rem; justify-content: end; min-height: 2.4rem }
.finish progress { flex: 1; width: 0; margin-inline-start: 6px }
.finish:last-child { border-radius: 0 0 15px 15px }

/* This only shows for someone who's using the keyboard. */
.key-help {
  position: absolute;
  inset: auto 0 0;
  margin: 0;
  padding: 5px 14px;
  background: #182d20e0;
  color: #fff;
  opacity: 0;
  pointer-events: none;
}

.scene:has(:focus-visible) .key-help { opacity: 1 }

/* A hint gets a row of its own, so that a longer one can't resize the stage under the pointer. */
@media (max-width: 1240px) {
  .tray { flex-wrap: wrap; justify-content: center }
  .tray .hint { flex-basis: 100%; min-height: 2.7em; text-align: center }
}

/* A new size changes the height of the notes, so the size buttons are placed apart from those.
   Here they have a row of their own, and notes that don't fit above it scroll. */
@media (min-width: 861px) {
  .room:has(> .sizes) {
    grid-template-rows: minmax(0, 1fr) auto;
    row-gap: 14px;

    > .easel { grid-row: span 2 }

    /* The padding is room for a focus ring. */
    > .notes { margin-inline: -4px; padding-inline: 4px; overflow-y: auto }
  }
}

@media (max-width: 860px) {
  .page { display: block; height: auto; padding: 12px 12px 28px }
  .masthead { gap: 2px 8px; margin-bottom: 10px }
  .masthead hgroup { display: contents }
  .masthead h1 { font-size: 1.4rem }
  .masthead p { order: 1; width: 100%; font-size: 0.875rem }
  .masthead .row { --gap: 2px }
  .room { grid-template-columns: minmax(0, 1fr); gap: 12px }
  .scene { flex: none; height: min(90vw, 60dvh); min-height: 260px }
  .finish > p { min-height: 2.7em }

  /* Here the whole page scrolls, so they keep to the foot of the window. Their width counts any
     scroll bar, which a new size may add or take away. */
  html:has(.sizes) { --foot: 48px; scroll-padding-bottom: var(--foot) }
  .room:has(> .sizes) { padding-bottom: var(--foot) }
  .room > .sizes {
    position: fixed;
    inset: auto auto 0 0;
    z-index: 1;
    flex-wrap: nowrap;
    justify-content: space-evenly;
    width: 100vw;
    height: var(--foot);
    border-top: 1px solid var(--rule);
    background: var(--paper);
  }
}

@media (max-width: 440px) {
  .tools .segmented svg { display: none }
}
