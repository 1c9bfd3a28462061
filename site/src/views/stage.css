.stage {
  position: relative;
  display: flex;
  flex-direction: column;
  min-width: 0;
  min-height: 0;
  overflow: hidden;
  --background: #11172a;
  --card: #39456b;
  --muted: #1e2744;
  --accent: #2c3860;
  --secondary: #2c3860;
  --muted-foreground: #a7b2d6;
  color: #e7ebf8;
  background: radial-gradient(circle at 50% 42%, #1b2340, #0a0e1b 75%);
}

.hint { margin: 8px 14px 0; color: #a7b2d6; font-size: 0.85rem }
.viewport { position: relative; flex: 1 }

#picture { position: absolute; inset: 0; width: 100%; height: 100%; touch-action: none; cursor: grab }
#picture.over-holder { cursor: pointer }
#picture.dragging { cursor: grabbing }
#picture.outlining { cursor: crosshair }
#picture:focus-visible { outline: 2px solid #7180b0; outline-offset: -2px }

.inset, .view-buttons {
  position: absolute;
  border: 1px solid #ffffff1f;
  border-radius: 12px;
  background: #11172ae0;
}

.inset { left: 12px; bottom: 12px; display: grid; width: 128px; padding: 4px 4px 6px; font-size: 0.8rem; text-align: center }
.inset:hover { border-color: #ffffff66 }
.inset svg { width: 100%; height: auto }

.view-buttons { right: 12px; bottom: 12px; display: flex; padding: 4px }

.legend { position: absolute; top: 12px; left: 14px; margin: 0; padding: 0; color: #a7b2d6; font-size: 0.8rem; list-style: none; pointer-events: none }
.legend li { display: flex; align-items: center; gap: 8px; margin: 0 0 2px }
.key { width: 18px }
.key.channel { border-top: 3px solid var(--channel) }
.key.unusable { border-top: 1.5px solid var(--unusable) }
.key.sensed { height: 12px; border-radius: 6px; background: #456276 }
.key.gap { border-top: 4px dotted var(--gap) }
.key.too-close { border-top: 2px dashed var(--source) }
.key.light { height: 12px; border-radius: 6px; background: #a5435f }

@media (max-width: 900px) {
  .viewport { flex: none; height: min(100vw + 70px, 78dvh); min-height: 20rem }
}

@media (max-width: 560px) {
  .hint { min-height: 2lh }
  .legend { top: 4px; display: flex; flex-wrap: wrap; gap: 0 12px; font-size: 0.75rem }
  .legend li { gap: 5px }
  .inset { left: 8px; bottom: 8px; width: 68px; padding: 2px; font-size: 0.7rem }
  .view-buttons { right: 8px; bottom: 8px; padding: 2px }
  .view-buttons button { min-width: 30px; padding-inline: 5px }
}
