.segmented { display: flex; width: 100%; }
button { flex: auto; padding-inline: 0.3rem; font-size: 0.85rem; white-space: nowrap; }
button[aria-pressed="true"] { color: var(--ink); background: var(--cream); }
