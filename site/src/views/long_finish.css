.badge { margin-top: 0.25rem }
.long-finishes { margin-block: 0 1rem }
p { margin: 0 }
ul { display: flex; flex-wrap: wrap; gap: 0.25rem 1.25rem; margin: 0.25rem 0 0; padding: 0; list-style: none }
li { margin: 0 }
button { height: auto; text-align: start; white-space: normal }
