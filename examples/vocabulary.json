{
  "houses": [
    {"name": "Ajmal", "aliases": ["أجمل"]},
    {"name": "Al Haramain", "aliases": ["Haramain", "الحرمين"]},
    {"name": "Chanel"},
    {"name": "Chloé"},
    {"name": "Dior", "aliases": ["Christian Dior", "CD"]},
    {"name": "Dolce & Gabbana", "aliases": ["D&G"]}
  ],
  "concentrations": [
    {"name": "Eau de Toilette", "form": "spray", "aliases": ["EDT"]},
    {"name": "Eau de Parfum", "form": "spray", "aliases": ["EDP"]},
    {"name": "Parfum", "aliases": ["Extrait", "Extrait de Parfum"]},
    {"name": "Perfume Oil", "form": "oil", "aliases": ["CPO", "Concentrated Perfume Oil", "Attar"]}
  ],
  "units": [
    {"name": "ml", "ml": 1, "aliases": ["mls", "مل"]},
    {"name": "tola", "ml": 12, "form": "oil", "aliases": ["tolas", "tolah", "تولة"]},
    {
      "name": "fl oz", "ml": 29.5735, "aliases": ["oz"],
      "nominal": [{"amount": 1, "ml": 30}, {"amount": 1.7, "ml": 50}, {"amount": 3.4, "ml": 100}]
    }
  ],
  "ignored_words": ["new pack"]
}
