@import "stet/look";

@palette { color: #14694f }

:root {
  --font-heading: "Iowan Old Style", "Palatino Linotype", Palatino, Georgia, "Liberation Serif", serif;
  --radius: 8px;
  --gutter: max(clamp(0.75rem, 2vw, 1.5rem), 50% - 40.5rem);
  --paper: light-dark(#f6f3ea, #131815);
  --sheet: light-dark(#fffefa, #1b221e);
  --good: light-dark(#14694f, #6fd3ac);
  --bad: light-dark(#b3361f, #ff9781);
  --doubt: light-dark(#8f5b00, #f0bd5c);
  --water: light-dark(#1d6a8c, #79c0e0);
}

/* The alarms stay at the top of the window, below the bar if that stays too. They never take more
   than `--alarm-room`, so the focus, the checks and any dialog keep clear of them by that much. */
:root {
  --bar-height: 3.25rem;
  --alarm-count: 0;
  --alarm-height: 2.75rem;
  --alarm-room: calc(var(--alarm-count) * var(--alarm-height));
  scroll-padding-top: calc(4.5rem + var(--alarm-room));
}

:root:has(.alarm) { --alarm-count: 1 }
:root:has(.alarm + .alarm) { --alarm-count: 2 }
@media (width < 48rem) { :root { --alarm-height: 5.5rem } }

/* A phone's bar is 5.25rem high. In a very low window, a dialog keeps enough room to be used. */
@media screen {
  .alarms ~ dialog, .alarms ~ * dialog {
    --dialog-top: min(5.25rem + var(--alarm-room), 100dvh - 13rem);
    top: var(--dialog-top);
    max-height: calc(100dvh - 0.75rem - var(--dialog-top));
  }
}

body { background: var(--paper) }
h1, h2, h3, .brand { font-family: var(--font-heading) }
.brand { font-size: 1.15rem }
.shell > header { padding-inline: var(--gutter) }

.screens { align-self: stretch; margin-inline: 1.5rem; border: none; box-shadow: none }

.shell > main, .screen {
  display: grid;
  grid-template-columns: minmax(0, 1fr);
  align-content: start;
  gap: 1.25rem;
}

.screen { padding: 0 }

.shell > main {
  width: 100%;
  max-width: 84rem;
  margin-inline: auto;
  padding: 1.25rem clamp(0.75rem, 2vw, 1.5rem) 4rem;
}

.panel {
  min-width: 0;
  padding: 1.1rem 1.25rem;
  border: 1px solid var(--border);
  border-radius: 12px;
  background: var(--sheet);
}

.panel h2 { font-size: 1.25rem }

/* A map is drawn on forest green on the screen, and on white for paper. */
.forest {
  --forest: #0f3a2d;
  --forest-text: #f6f1e0;
  --forest-muted: #a9c9b6;
  overflow: hidden;
  border-radius: 12px;
  background:
    radial-gradient(40rem 16rem at 85% 0, #1d5a40, transparent),
    radial-gradient(34rem 14rem at 10% 110%, #174d3a, transparent),
    var(--forest);
  color: var(--forest-text);
}

@media print {
  .forest { --forest: white; --forest-text: black; --forest-muted: #444; background: none }
  .shell > header, .screen-only { display: none }
  .shell > main { padding: 0 }
  .unbroken { break-inside: avoid }
  body { background: none }
}

/* The documents' tables wrap their words, since paper can't be scrolled or hovered over. */
.document-table { --row-background: var(--sheet) }
.document-table table { table-layout: auto }
.document-table :is(th, td) { background: none; white-space: normal }
@media (width >= 48rem) { .document-table td { padding-block: 0.4rem } }

/* The forms */

.place-dialog { width: min(36rem, 100vw - 1.5rem); max-width: none }
.place-dialog form { gap: 0.9rem; max-width: none }

.form-part { --gap: 1.75rem; padding-top: 1.25rem }
.group { --gap: 0.75rem }
.group h3 { font-size: 1.2rem }
.add { align-self: start; justify-self: start }

.fields {
  display: grid;
  grid-template-columns: repeat(auto-fit, minmax(8rem, 1fr));
  align-items: start;
  gap: 0.75rem;
}

.fields > *, .fields input, .fields select { min-width: 0 }
.lines { display: grid; grid-template-columns: minmax(0, 1fr); gap: 0.5rem; margin: 0; padding: 0; list-style: none; outline: none }
.lines:empty { display: none }
.lines > li { display: flex; align-items: center; gap: 0.5rem; margin: 0 }
.lines > li > div > input { flex: 1; min-width: 0 }
.lines .short { flex: none; width: 6rem }
.lines .shortest { flex: none; width: calc(3ch + 3.25rem) }
.input input { min-width: 0; width: 100% }

/* On a phone, the tabs get a row of their own. */
.tools { --gap: 0.15rem; flex-wrap: nowrap }

@media screen and (width < 60rem) {
  :root { --bar-height: 0px }
  .shell > header { position: static; flex-wrap: wrap; height: auto; row-gap: 0; padding-top: 0.5rem }
  .brand { flex: 1 1 0; min-width: 0; font-size: 1rem; line-height: 1.1; white-space: normal }
  .tools button { padding-inline: 0.45rem }
  .screens { order: 1; flex-basis: 100%; margin-inline: 0 }
}
