/* mark.stet works out --size and --rail. */
.pin {
  position: absolute;
  inset-block: 0;
  width: var(--size);
  margin-left: calc(var(--size) / -2);
  border-inline: var(--rail) solid var(--primary-text);
  box-shadow: 0 0 0 1px var(--card);
  scroll-margin-inline: 8rem;
}

.time-line {
  position: absolute;
  width: 100%;
  height: var(--size);
  margin-top: calc(var(--size) / -2);
  border-block: var(--rail) solid var(--primary-text);
  pointer-events: none;
}
