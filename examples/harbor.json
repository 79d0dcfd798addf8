{
  "regions": [
    {"label": "s", "name": "sky", "color": "skyblue", "importance": 1},
    {"label": "w", "name": "water", "color": "navy", "importance": 2},
    {"label": "u", "name": "sun", "color": "gold", "importance": 3},
    {"label": "g", "name": "gull", "color": "white", "importance": 2},
    {"label": "f", "name": "foam", "color": "azure", "importance": 1},
    {"label": "B", "name": "boat", "color": "firebrick", "importance": 5, "essential": true},
    {"label": "M", "name": "mast", "color": "#604020", "importance": 4, "essential": true},
    {"label": "S", "name": "sail", "color": "ivory", "importance": 5, "essential": true}
  ],
  "grid": [
    "s s s s s s s s s s s s s s s s s s s s s s s s",
    "s s g s g s s s s s M s s s s s s s u u u s s s",
    "s s s g s s s s s s M S s s s s s s u u u s s s",
    "s s s s s s s s s s M S S s s s s s u u u s s s",
    "s s s s s s s s s s M S S S s s s s s s s s s s",
    "s s s s s s s s s s M S S S S s s s s s s s s s",
    "s s s s s s s s s s M S S S S S s s s s s s s s",
    "s s s s s s s s s s M s s s s s s s s s s s s s",
    "s s s s s s s s s s M s s s s s s s s s s s s s",
    "w w w w w B B B B B B B B B B B B B w w w w w w",
    "w w w w w w B B B B B B B B B B B w w w w w w w",
    "w w w w w w w B B B B B B B B B w w w w w w w w",
    "w w w f w w w w w w w w w w w w w w w w f f w w",
    "w w w w w w w w w w w w w w w w w w w w w w w w"
  ]
}
