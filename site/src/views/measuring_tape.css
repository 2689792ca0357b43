.tape { position: relative; cursor: crosshair; }

.measured {
  top: 0;
  display: flex;
  height: 100%;
  align-items: center;
  justify-content: center;
  border: 2px solid var(--yellow);
  background: #ffd22e55;
  pointer-events: none;
}

.measured b { padding: 0.2rem 0.4rem; border-radius: 4px; background: var(--yellow); color: #111; white-space: nowrap; }
