/* The sign is sized by the stage, so that it stays over the gutter however large the picture is. */
.prompt {
  position: absolute;
  top: 68%;
  left: 50%;
  translate: -50% -50%;
  margin: 0;
  padding: 0.15em 0.9em;
  border-radius: 2em;
  font-size: clamp(2.6cqw, 0.72rem, 3.4cqw);
  font-weight: 700;
  width: max-content;
  max-width: 100%;
  text-align: center;
  color: #b9c6d4;
  pointer-events: none;
  transition: background-color 200ms, color 200ms;
}
.urging { color: var(--ink); background: var(--gold); }
