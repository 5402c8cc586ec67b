/* A finger on the field draws, so it has to fit the screen and leave at least 44 px to scroll by. That's
   above and below it, or else at each side. */
.field {
  --with-room-above: calc((100svh - 2 * 48px) * var(--field-shape));
  --with-room-beside: min(100vw - 2 * 48px, (100svh - 16px) * var(--field-shape));
  display: block;
  width: 100%;
  max-width: max(var(--with-room-above), var(--with-room-beside));
  margin-inline: auto;
  border-radius: 14px;
  box-shadow: 0 1px 2px #0003, 0 8px 24px -10px #0005;
  user-select: none;
}

.field:focus:not(:focus-visible) { outline: none }
.editing { cursor: crosshair; touch-action: none }
.arranging { cursor: default }
.editing :global(.mate), .arranging :global(:is(.person, .dog)) { cursor: grab }
