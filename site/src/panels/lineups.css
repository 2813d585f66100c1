.segmented { display: flex; flex-wrap: wrap; width: 100%; height: auto; }
button { flex: auto; padding-inline: 0.2rem; font-size: 0.78rem; white-space: nowrap; }
button[aria-pressed="true"] { color: var(--ink); background: var(--cream); }
