{
  "title": "The Night the River Rose",
  "blocks": [
    {"id": "headline", "kind": "text", "words": 25},
    {"id": "lede", "kind": "text", "words": 70},
    {"id": "river", "kind": "text", "words": 60},
    {"id": "rain-chart", "kind": "graphic"},
    {"id": "records", "kind": "text", "words": 65},
    {"id": "ad", "kind": "other"},
    {"id": "levees", "kind": "text", "words": 80},
    {"id": "breach-photo", "kind": "graphic"},
    {"id": "that-night", "kind": "text", "words": 55},
    {"id": "flood-map", "kind": "graphic"},
    {"id": "map-monday", "kind": "text", "words": 30},
    {"id": "map-tuesday", "kind": "text", "words": 35},
    {"id": "compared", "kind": "text", "words": 70},
    {"id": "costs", "kind": "text", "words": 60},
    {"id": "ending", "kind": "text", "words": 50}
  ],
  "layouts": {
    "phone": {
      "headline": {"top": 0, "height": 260},
      "lede": {"top": 280, "height": 420},
      "river": {"top": 720, "height": 360},
      "rain-chart": {"top": 1100, "height": 520},
      "records": {"top": 1640, "height": 390},
      "ad": {"top": 2050, "height": 300},
      "levees": {"top": 2370, "height": 480},
      "breach-photo": {"top": 2870, "height": 0},
      "that-night": {"top": 2890, "height": 330},
      "flood-map": {"top": 3240, "height": 800, "pin": {"until": 5590}},
      "map-monday": {"top": 4060, "height": 180},
      "map-tuesday": {"top": 4760, "height": 210},
      "compared": {"top": 5590, "height": 420},
      "costs": {"top": 6030, "height": 360},
      "ending": {"top": 6410, "height": 300}
    },
    "desktop": {
      "headline": {"top": 0, "height": 130, "left": 260, "width": 680},
      "lede": {"top": 150, "height": 210, "left": 260, "width": 680},
      "river": {"top": 380, "height": 180, "left": 260, "width": 680},
      "rain-chart": {"top": 580, "height": 520, "left": 260, "width": 680},
      "records": {"top": 1120, "height": 195, "left": 260, "width": 680},
      "ad": {"top": 1335, "height": 300, "left": 260, "width": 680},
      "levees": {"top": 1655, "height": 240, "left": 260, "width": 680},
      "breach-photo": {"top": 1915, "height": 0, "left": 260, "width": 680},
      "that-night": {"top": 1935, "height": 165, "left": 260, "width": 680},
      "flood-map": {"top": 2120, "height": 800, "left": 440, "width": 760,
        "beside": "map-monday", "pin": {"until": 4275}},
      "map-monday": {"top": 2420, "height": 150, "left": 40, "width": 360},
      "map-tuesday": {"top": 3300, "height": 175, "left": 40, "width": 360},
      "compared": {"top": 4275, "height": 210, "left": 260, "width": 680},
      "costs": {"top": 4505, "height": 180, "left": 260, "width": 680},
      "ending": {"top": 4705, "height": 150, "left": 260, "width": 680}
    }
  }
}
