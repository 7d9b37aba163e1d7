// The threads on the rack.
pub table Thread | label: Str        | color: Literal {
  poppy          | "Poppy red"       | "#d3302b"
  coral          | "Coral"           | "#f27d5c"
  blush          | "Blush pink"      | "#f2a7b8"
  berry          | "Berry"           | "#a12a63"
  violet         | "Violet"          | "#8160bd"
  navy           | "Navy"            | "#263a70"
  cornflower     | "Cornflower blue" | "#4a7fd6"
  sky            | "Sky blue"        | "#a6d3ea"
  teal           | "Teal"            | "#1f8f91"
  pine           | "Pine green"      | "#27603c"
  leaf           | "Leaf green"      | "#6ba644"
  gold           | "Gold"            | "#f2b824"
  rust           | "Rust"            | "#c5631f"
  bark           | "Bark brown"      | "#6e472b"
  charcoal       | "Charcoal"        | "#2c292d"
  ivory          | "Ivory"           | "#fffaf0"
}
