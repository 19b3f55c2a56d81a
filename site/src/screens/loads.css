header p { margin: 0; }
.loads :global(td) { white-space: normal; }
