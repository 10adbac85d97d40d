.desk { display: flex; flex-direction: column; gap: 14px; }

.sentence {
  container: row / inline-size;
  width: 100%;
  max-width: max(var(--letters) * 22px, 41rem);
  margin-inline: auto;
}

.canopy { margin: 0; padding: 0; }
