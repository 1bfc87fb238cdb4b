// What a drag across the map does.
pub table Tool | label: Str | hint: Str {
  smear        | "Ash"      | "Drag the plume to pull it about, or drag across clear sky to smear more."
  wipe         | "Wipe"     | "Drag over ash to wipe it from the sky."
  border       | "Borders"  | "Press inside a sector and drag outward to push its border."
  move         | "Move"     | "Drag to move the map. Scroll or pinch to zoom."
}
