.line { display: flex; gap: 0.5rem; margin-top: 0.4rem }
.line input { flex: 1; min-width: 0; font-family: monospace; text-overflow: ellipsis }
form p { margin: 0 }
.note { margin: 0.4rem 0 0; font-size: 0.85rem }

/* A long backup scrolls in its box, so that Restore stays in sight. */
textarea { height: 4.5rem; min-height: 0; font-family: monospace; word-break: break-all }
