dialog { width: min(34rem, 100vw - 1.5rem); padding: 0; }

/* Other windows clip, but this one grows with the mail that a rule is tried on. */
dialog.window { overflow: auto; }

form { display: grid; gap: 1rem; margin: 0; padding: 1.1rem 1.25rem; }
.pair { display: grid; grid-template-columns: minmax(0, 1fr) auto; gap: 1rem; }
.verbs { display: grid; grid-template-columns: repeat(4, 1fr); gap: 0.4rem; }

.verbs button {
  padding-inline: 0;
  border: 2px solid var(--tone);
  background: none;
  color: var(--tone);
  font-weight: 700;
}

.verbs button[aria-pressed="true"] { background: var(--tone); color: white; }
