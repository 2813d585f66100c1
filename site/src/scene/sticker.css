.sticker {
  display: inline-grid;
  place-items: center;
  flex: none;
  width: 1.6em;
  height: 1.6em;
  border-radius: 50%;
  color: var(--ink);
  background: var(--color);
}
.blank { border: 1px solid #ffffff60; background: #0b162055; }
