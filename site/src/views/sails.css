.boat-name {
  display: inline-flex;
  align-items: center;
  gap: 0.4em;
  max-width: 100%;
  font-weight: 600;
  vertical-align: bottom;
}

.boat-name svg { flex: none; width: 1.2em; height: 1.2em }
.boat-name span { overflow-wrap: anywhere; text-align: start; white-space: normal }
