.score {
  position: relative;
  display: inline-grid;
  place-content: center;
  width: 2.6rem;
  height: 2.1rem;
  border-radius: 5px;
  font-size: 0.87rem;
  line-height: 1.05;
  text-align: center;
  vertical-align: middle;
  print-color-adjust: exact;
}

.score small { color: inherit; font-size: 0.58rem }
[data-look="podium"] { background-color: light-dark(#fae7ad, #5a4a1c); font-weight: 700 }
[data-look="finished"] { background-color: var(--secondary) }
[data-look="retired"] { background-color: var(--destructive-soft); color: var(--destructive) }
[data-look="absent"] { border: 1px dashed var(--input); color: var(--muted-foreground) }
[data-look="duty"] { background-color: var(--success-soft); color: var(--success) }

.discarded {
  background-image: linear-gradient(to top left, transparent 47%, #d9412fa0 49% 51%, transparent 53%);
}

ul { display: flex; flex-wrap: wrap; gap: 0.4rem 1.2rem; padding: 0; list-style: none }
li { margin: 0 }
li .score { width: 1.2rem; height: 1rem; margin-inline-end: 0.4rem }

@media print {
  .score { height: 1.6rem }
  .score small { font-size: 0.625rem }
}
