.field {
  display: block;
  width: 100%;
  border-radius: 14px;
  box-shadow: 0 1px 2px #0003, 0 8px 24px -10px #0005;
  user-select: none;
}

.field:focus:not(:focus-visible) { outline: none }
.editing { cursor: crosshair; touch-action: none }
.arranging { cursor: default }
.editing :global(.mate), .arranging :global(:is(.person, .dog)) { cursor: grab }
