.commentary { display: grid; gap: 0.6rem; }
p { margin: 0; }
.line { display: flex; align-items: start; gap: 0.6rem; animation: arrive 350ms ease-out; }
.line strong { display: block; color: var(--color); }
.line small { display: block; line-height: 1.3; color: var(--muted-foreground); }
@keyframes arrive { from { opacity: 0; translate: 0 -0.5rem; } }
