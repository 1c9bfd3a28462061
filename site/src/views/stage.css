.stage {
  position: relative;
  display: flex;
  flex-direction: column;
  min-width: 0;
  min-height: 0;
  overflow: hidden;
  color: #e7ebf8;
  background: radial-gradient(circle at 50% 42%, #1b2340, #0a0e1b 75%);
}

.hint { margin: 8px 14px 0; color: #a7b2d6; font-size: 0.85rem }
.viewport { position: relative; flex: 1 }

#picture { position: absolute; inset: 0; width: 100%; height: 100%; touch-action: none; cursor: grab }
#picture.over-holder { cursor: pointer }
#picture.dragging { cursor: grabbing }
#picture:focus-visible { outline: 2px solid #7180b0; outline-offset: -2px }

.inset, .view-buttons {
  position: absolute;
  border: 1px solid #ffffff1f;
  border-radius: 12px;
  background: #11172ae0;
}

.inset { left: 12px; bottom: 12px; display: grid; width: 128px; padding: 4px 4px 6px; font-size: 0.8rem; text-align: center }
.inset:hover { border-color: #ffffff66 }
.inset svg { width: 100%; height: auto }

.view-buttons { right: 12px; bottom: 12px; display: flex; padding: 4px }
