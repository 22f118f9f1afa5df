import icons

// A marked knot and its pole share an emblem. A puzzle's marked knots get them in this order.
pub table Mark | title: Str | color: Literal | icon: icons.Drawing {
  sun          | "Sun"      | "#ffd23f"      | icons.sun
  moon         | "Moon"     | "#8fd8ff"      | icons.moon
  heart        | "Heart"    | "#ff9ec7"      | icons.heart
  leaf         | "Leaf"     | "#b4f07c"      | icons.leaf
  bell         | "Bell"     | "#d3b4ff"      | icons.bell
}
