.holder { position: relative; margin-top: auto; overflow: clip }

.handle {
  position: absolute;
  height: auto;
  min-height: 0;
  aspect-ratio: 1;
  padding: 0;
  translate: -50% -50%;
  border: 1px dashed #ffe6b399;
  border-radius: 50%;
  background: none;
  cursor: grab;
  touch-action: none;
}

.handle:hover { background: #ffe6b31f }
.handle:active { cursor: grabbing }

@media print { .handle { display: none } }
