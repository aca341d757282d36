{
  "max_thickness_mm": 30,
  "papers": {
    "bond": { "thickness_mm": 0.1, "black": 0.12, "color": 0.75 },
    "cotton": { "thickness_mm": 0.16, "black": 0.3, "color": 1.1 }
  },
  "foldout": { "thickness_mm": 0.45, "black": 2.5, "color": 4 },
  "covers": {
    "card": { "thickness_mm": 0.8, "price": 9.5 },
    "cloth": { "thickness_mm": 5, "price": 38 }
  },
  "lettering_per_character": 0.35,
  "discounts": [
    { "min_copies": 3, "percent": 5 },
    { "min_copies": 6, "percent": 10 }
  ],
  "rush": {
    "3-day": { "percent": 20 },
    "next-day": { "percent": 50, "per_order": 15 }
  }
}
