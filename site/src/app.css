.masthead, main { padding-inline: max(clamp(0.6rem, 2vw, 1.25rem), 50% - 44rem) }

.masthead {
  display: flex;
  flex-wrap: wrap;
  align-items: center;
  gap: 0.4rem 0.8rem;
  padding-block: 0.6rem;
  background: var(--navy);
  color: white;
  print-color-adjust: exact;
}

hgroup { flex: 1 1 17rem; min-width: 0 }
h1 { font-size: 1.25rem; line-height: 1.2 }
hgroup p { margin: 0; color: #b9cde2; font-size: 0.83rem; overflow-wrap: anywhere }
main { padding-block: 1rem 3rem }
