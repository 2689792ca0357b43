.tolerance-list { padding-block: 0.25rem; }
summary { font-weight: 600; }
.tolerance-list :global(button.remedy) { width: 100%; gap: 0; padding: 0.25rem 0.5rem; }
