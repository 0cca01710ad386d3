// The colors of a plate. Every ground is pale, to spare ink and to let the cutting line show.
pub table Glaze | ground: Str | main: Str | accent: Str | wash: Str {
  blue          | "#f7faff"   | "#2653a6" | "#5fa8e0"   | "#d5e5f7"
  terracotta    | "#fdf0df"   | "#b04a22" | "#eda04a"   | "#f6d5b0"
  green         | "#f6faea"   | "#2f7038" | "#a3c43f"   | "#dbebc0"
  purple        | "#fbf5fd"   | "#693a94" | "#e6b23a"   | "#e5d5f0"
  turquoise     | "#f0fbf9"   | "#0f8088" | "#f07f62"   | "#c5ebe6"
  red           | "#fff6f5"   | "#bd2443" | "#f291a6"   | "#fbd9de"
  yellow        | "#fffbe0"   | "#8a6510" | "#f5c518"   | "#fbeda0"
  gray          | "#f7f6f2"   | "#4d5560" | "#e0703f"   | "#dcdee0"
}
