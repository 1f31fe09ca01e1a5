.banner {
  --sea: light-dark(#a5cfe0, #17405e);
  display: grid;
  grid-template-columns: minmax(0, 5fr) minmax(0, 6fr);
  align-items: end;
  overflow: hidden;
  margin-bottom: 1rem;
  border-radius: 12px;
  background:
    radial-gradient(circle at 50% -7px, transparent 11.5px, var(--sea) 12px) 0 calc(100% - 29px) / 20px 6px repeat-x,
    linear-gradient(var(--sea), var(--sea)) bottom / 100% 30px no-repeat,
    linear-gradient(100deg, light-dark(#e3eff5, #14263a), light-dark(#fbecc9, #363646));
}

#verdict { align-self: center; padding: 0.9rem 0 2.5rem 1.5rem; overflow-wrap: anywhere }
h2 { font-size: clamp(1.3rem, 2.7vw, 2.3rem); line-height: 1.1 }
p { margin: 0.2rem 0 0 }
svg { width: 100%; height: 120px }
.land { fill: var(--sea); opacity: 0.4 }
.trophy { fill: #d9a021 }
.handles { fill: none; stroke: #d9a021; stroke-width: 3 }
.buoy { fill: #c8402f }

.boat {
  --size: 1.9;
  transform: translate(calc(640px - var(--behind) * 600px), calc(101px + var(--lane) * 6px))
    scale(var(--size)) translate(-12px, -23px);
  transition: transform 0.6s ease-out;
}

.leading { --size: 3.5 }

/* On a phone the standings are out of sight below the sliders, so the verdict stays in view. */
@media (max-width: 48rem) {
  .banner { position: sticky; z-index: 2; top: 0.3rem; grid-template-columns: minmax(0, 1fr) }
  #verdict { padding: 0.7rem 0.9rem 0 }
  svg { height: 56px; margin-block: -0.6rem 0.6rem }
  .land { display: none }
}

@media print {
  .banner { position: static }
}
