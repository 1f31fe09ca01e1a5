header {
  display: flex;
  flex-wrap: wrap;
  align-items: center;
  gap: 0.4rem 0.8rem;
  padding-block: 0.6rem;
  background: var(--navy);
  color: white;
  print-color-adjust: exact;
}

hgroup { flex: 1 1 0; min-width: 0 }
h1 { font-size: clamp(1rem, 2vw, 1.3rem); letter-spacing: 0; line-height: 1.2 }
hgroup p { margin: 0; color: #b9cde2; font-size: 0.83rem }
.screens { margin: 0 1rem; border: 0; box-shadow: none }
.screens :global([role="tab"]) { color: #b9cde2 }
.screens :global([aria-selected="true"]) { color: white }
.tools { display: flex }

@media (max-width: 48rem) {
  .screens { order: 1; justify-content: space-around; width: 100%; margin: 0 }
}

@media print {
  .screens, .tools { display: none }
}
