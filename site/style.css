@import "stet/look";

/* This sheet has the page's frame and what several views share. Each view's own rules are beside it. */
@palette { color: #4f46e5; gray: cool; buttons: ink }

:root {
  --font-size: 14px;
  --spacing: 3.5px;
  --radius: 8px;
  --playhead: light-dark(#e5283e, #ff5c6e);
  --finger: light-dark(#1c2030, #f2f4fa);

  /* Each gesture has one of these colors, and gray is for nobody. */
  --tone-0: light-dark(#6b7280, #9097a6);
  --tone-1: light-dark(#5b4ee6, #9b93ff);
  --tone-2: light-dark(#c9510c, #ff9a52);
  --tone-3: light-dark(#0b8272, #3ccfb8);
  --tone-4: light-dark(#c92a7c, #ff7fbc);
  --tone-5: light-dark(#0c74c2, #5db8ff);
  --tone-6: light-dark(#5b7d0b, #a8d04a);
  --tone-7: light-dark(#946a00, #e9c046);
  --tone-8: light-dark(#9b34c9, #d78cfa);
}

.tone-0 { --own: var(--tone-0) } .blend-0 { --other: var(--tone-0) }
.tone-1 { --own: var(--tone-1) } .blend-1 { --other: var(--tone-1) }
.tone-2 { --own: var(--tone-2) } .blend-2 { --other: var(--tone-2) }
.tone-3 { --own: var(--tone-3) } .blend-3 { --other: var(--tone-3) }
.tone-4 { --own: var(--tone-4) } .blend-4 { --other: var(--tone-4) }
.tone-5 { --own: var(--tone-5) } .blend-5 { --other: var(--tone-5) }
.tone-6 { --own: var(--tone-6) } .blend-6 { --other: var(--tone-6) }
.tone-7 { --own: var(--tone-7) } .blend-7 { --other: var(--tone-7) }
.tone-8 { --own: var(--tone-8) } .blend-8 { --other: var(--tone-8) }
[class*="tone-"] { --tone: var(--own) }
[class*="blend-"] { --tone: color-mix(in oklab, var(--own), var(--other)) }

:root, body { background: light-dark(#f3f4f8, #0f1117) }

.workbench {
  display: grid;
  grid-template-columns: clamp(256px, 19vw, 300px) clamp(250px, 21.5vw, 340px) minmax(0, 1fr);
  align-items: start;
  gap: 14px;
  max-width: 1760px;
  margin-inline: auto;
  padding: 16px;
}

.stage, .results { display: grid; grid-template-columns: minmax(0, 1fr); gap: 12px }

/* With room for two columns, the settings go under the phone. */
@media (width < 1100px) {
  .workbench { grid-template-columns: 264px minmax(0, 1fr); grid-template-rows: auto 1fr }
  .stage { grid-area: 1 / 1 }
  .side-panel { grid-area: 2 / 1 }
  .results { grid-area: 1 / 2 / 3 }
}

/* In one column, the verdict comes first and the timeline is next to the phone. */
@media (width < 760px) {
  .workbench { display: flex; flex-direction: column; align-items: stretch; gap: 12px; padding: 12px }
  .stage, .results { display: contents }
  .phone { align-self: center; width: 250px }
  .verdict { order: -1 }
  .close-up, .side-panel, .explorer { order: 1 }
}

/* A box that one part of the workbench sits in. */
.sheet {
  border: 1px solid var(--border);
  border-radius: 12px;
  background: var(--card);
  --background: var(--card);
}

.sheet > [role="tablist"] { padding-inline: 12px }
.sheet > [role="tabpanel"] { margin: 0; padding: 10px 12px }
.sheet h3 { margin: 0; font-size: 13px; overflow-wrap: anywhere }

.note { margin: 6px 0; color: var(--muted-foreground); font-size: 12.5px }
.swatch { flex: none; display: inline-block; width: 10px; height: 10px; border-radius: 3px; background: var(--tone) }

/* A row of the timeline has a name, and then a track that lines up with those of the other rows. */
.lane {
  display: grid;
  grid-template-columns: 118px minmax(0, 1fr);
  gap: 10px;
  padding: 7px 18px 5px 14px;
  border-top: 1px solid var(--border);
}

@media (width < 760px) {
  .lane { grid-template-columns: 78px minmax(0, 1fr); gap: 8px; padding-inline: 10px 14px }
}

.track { position: relative; touch-action: pan-y; user-select: none }

.playhead {
  position: absolute;
  inset-block: -4px;
  width: 2px;
  margin-left: -1px;
  background: var(--playhead);
  pointer-events: none;
}

/* On the right, a toast would cover the buttons of the test cases. */
.toasts { --toasts-inset: auto auto 1rem 1rem }
