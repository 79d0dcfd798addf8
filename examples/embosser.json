{
  "min_width": 2,
  "gap": 1,
  "textures": ["dots", "fine dots", "lines", "crosshatch"],
  "confused": [["dots", "fine dots"]]
}
