/* The page fills the window, with the scene on the left and its notes on the right. */

body { background: var(--paper) }

.page {
  display: grid;
  grid-template-rows: auto minmax(0, 1fr);
  gap: 14px;
  max-width: 1500px;
  height: 100dvh;
  min-height: 620px;
  margin-inline: auto;
  padding: 16px 24px 22px;
}

.masthead { display: flex; flex-wrap: wrap; align-items: center; justify-content: space-between; gap: 8px 20px }
.masthead h1 { font-size: 1.75rem; line-height: 1.15 }
.masthead p { margin: 0; color: var(--muted-foreground) }

.room { display: grid; grid-template-columns: minmax(0, 1fr) 372px; gap: 20px; min-height: 0 }

.scene { position: relative; min-height: 0 }

@media (max-width: 860px) {
  .page { display: block; height: auto; padding: 12px 12px 28px }
  .masthead { margin-bottom: 10px }
  .masthead h1 { font-size: 1.45rem }
  .masthead p { font-size: 0.875rem }
  .room { grid-template-columns: minmax(0, 1fr); gap: 12px }
  .scene { height: min(94vw, 60dvh); min-height: 260px }
}
