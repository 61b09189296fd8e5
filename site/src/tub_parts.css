.badges { display: flex; flex-wrap: wrap; gap: 0.35rem; min-width: 0 }
.badge { height: auto; white-space: normal }
