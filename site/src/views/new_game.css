.records { display: grid }
.backup { margin-inline-end: auto }
