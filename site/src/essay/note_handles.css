.handle {
  position: absolute;
  border-radius: 999px;
  translate: -50% -50%;
  cursor: ns-resize;
  touch-action: none;
  user-select: none;
}

.handle.scrolls { touch-action: manipulation; }
.handle:hover { background: color-mix(in srgb, var(--voice, var(--primary)) 10%, transparent); }

.selected {
  background: color-mix(in srgb, var(--voice, var(--primary)) 9%, transparent);
  box-shadow: 0 0 0 1px color-mix(in srgb, var(--voice, var(--primary)) 45%, transparent);
}

@media (prefers-reduced-motion: no-preference) {
  .handle { transition: margin-top 0.16s ease-out; }
}
