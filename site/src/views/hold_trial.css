.hold-kinds { display: grid; grid-template-columns: repeat(3, 1fr); gap: 0.4rem }
.hold-kinds button {
  height: auto;
  min-height: 3rem;
  padding: 0;
  border: 2px solid var(--rule);
  border-radius: 0.7rem;
  background: none;
  font-weight: 700;
  line-height: 1.1;
  white-space: normal;
}
.hold-kinds button[aria-pressed="true"] { border-color: var(--blue); background: var(--blue-wash) }
