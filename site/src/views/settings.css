.settings { display: grid; gap: 0.3rem; margin-bottom: 0.2rem }
label { display: flex; align-items: center; justify-content: space-between; gap: 0.4rem; font-size: 0.83rem; font-weight: 400 }
select { flex: none; width: auto; padding-inline-start: 0.4rem }

/* These keep Save in a laptop's window. A finger needs the room. */
@media (pointer: fine) {
  select { height: auto; min-height: 0; padding-block: 0.15rem; font-size: inherit }
}

@media (pointer: coarse) {
  label { min-height: 2.5rem }
}
