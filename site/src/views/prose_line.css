.prose { margin: 0; white-space: pre-wrap; }
.gap { margin-top: 1.5em; }
