{
  "min_width": 2,
  "gap": 1,
  "textures": ["dots", "fine dots", "lines", "crosshatch"],
  "confused": [["dots", "fine dots"]],
  "sheet": {
    "width": 297,
    "height": 420,
    "margin": 10,
    "dpi": 100,
    "cell": 40,
    "patterns": {
      "dots": [
        "..####..............",
        ".######.............",
        "########............",
        "########............",
        "########............",
        "########............",
        ".######.............",
        "..####..............",
        "....................",
        "....................",
        "....................",
        "....................",
        "....................",
        "....................",
        "....................",
        "....................",
        "....................",
        "....................",
        "....................",
        "...................."
      ],
      "fine dots": [
        ".##.......",
        "####......",
        "####......",
        ".##.......",
        "..........",
        "..........",
        "..........",
        "..........",
        "..........",
        ".........."
      ],
      "lines": ["#", "#", "#", "#", ".", ".", ".", ".", ".", ".", ".", ".", ".", ".", ".", "."],
      "crosshatch": [
        "###..........................###",
        "##............................##",
        "##............................##",
        "###..........................###",
        ".###........................###.",
        "..###......................###..",
        "...###....................###...",
        "....###..................###....",
        ".....###................###.....",
        "......###..............###......",
        ".......###............###.......",
        "........###..........###........",
        ".........###........###.........",
        "..........###......###..........",
        "...........###....###...........",
        "............###..###............",
        ".............######.............",
        "..............####..............",
        "..............####..............",
        ".............######.............",
        "............###..###............",
        "...........###....###...........",
        "..........###......###..........",
        ".........###........###.........",
        "........###..........###........",
        ".......###............###.......",
        "......###..............###......",
        ".....###................###.....",
        "....###..................###....",
        "...###....................###...",
        "..###......................###..",
        ".###........................###."
      ]
    }
  }
}
