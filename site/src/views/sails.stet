// Each boat's color, and the little sail that stands for it all over the page.
import ../rules/race { Boat }

pub data Color { hue: Int, saturation: Int, lightness: Int }

const palette: List<(Int, Int, Int)> = [
  (6, 74, 56), (172, 58, 38), (218, 70, 58), (268, 48, 60), (36, 92, 53),
  (333, 72, 70), (192, 72, 55), (92, 46, 48), (220, 12, 44), (22, 42, 46),
]

// A fleet that's larger than the palette goes round it again, with the hues turned.
pub fn color_of(boat: Boat) -> Color {
  (hue, saturation, lightness) = palette[boat.color % palette.size]
  Color { hue: (hue + boat.color / palette.size * 113) % 360, saturation, lightness }
}

// Fills the shapes inside it with the boat's color.
pub view Painted(boat: Boat, children: view(), ...g) {
  color = color_of(boat)
  <g fill="hsl({color.hue} {color.saturation}% {color.lightness}%)" ...>children()</g>
}

// A sloop that's heading right, in a square of 24 units.
pub view Sloop(boat: Boat) {
  <Painted boat={boat}>
    <path d="M12 0Q5 8 3 18H12Z"/>
    <path d="M13.2 3Q20 9 21.5 18H13.2Z" opacity="0.7"/>
    <path d="M2 19.5H23L19 23.5H4Z" fill="currentColor"/>
  </Painted>
}

pub view BoatName(boat: Boat) {
  <span class="boat-name">
    <svg viewBox="0 0 24 24" aria-hidden="true"><Sloop boat={boat}/></svg>
    <span>{boat.name}</span>
  </span>
}
