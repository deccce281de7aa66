.send-off { display: grid; }
.changes { font-size: 0.875rem; text-align: center; }
.changes p { margin: 0; }
.changes:not(:empty) { margin-bottom: 0.6rem; }
