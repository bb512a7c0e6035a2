.clear { grid-column: -2; justify-self: start; }

.outcome p { margin: 0; }
.outcome p + p { margin-top: 0.15rem; }
