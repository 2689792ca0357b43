figure { display: flex; flex-direction: column; gap: 0.4rem; margin: 0; padding: 0.6rem 0.75rem; border-radius: 6px; }
figcaption { color: var(--muted-foreground); font-size: 0.75rem; }
p { margin: 0; line-height: 1.3; }

.extract { background: light-dark(#fbf6e6, #2c2920); }
.extract p { font-family: Georgia, "Times New Roman", serif; }

.street-scene { padding-bottom: 0; background: light-dark(#e6eff9, #1e2733); }

.post {
  display: grid;
  flex: 1;
  align-content: start;
  justify-content: center;
  gap: 4px;
  padding-block: 5px 1rem;
  background: linear-gradient(90deg, #6d7480, #a9b0ba, #6d7480) center / 8px 100% no-repeat;
}

.plate {
  display: flex;
  align-items: center;
  gap: 0.5rem;
  padding: 0.4rem 0.55rem;
  border: 1.5px solid #111;
  border-radius: 6px;
  background: white;
  color: #111;
  font-size: 0.8rem;
}

.plate .parking-p { font-size: 1rem; }
.ban { background: var(--yellow); }
.roundel { display: grid; flex: none; background: radial-gradient(circle, var(--sign-blue) 58%, transparent 0); color: #e01b16; }
.roundel :global(svg) { width: 1.6rem; height: 1.6rem; stroke-width: 3.5; }

@media (width < 30rem) { .plate { flex-direction: column; text-align: center; } }
