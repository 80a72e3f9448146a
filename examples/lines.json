[
  {"code": "D-101", "description": "Dior Sauvage EDT 100ml"},
  {"code": "D-102", "description": "SAUVAGE by Christian Dior e.d.t. 3.4oz"},
  {"code": "D-103", "description": "CD Sauvage EDT 100 ML (T)"},
  {"code": "D-104", "description": "Dior Savage EDP 60ml"},
  {"code": "D-105", "description": "Dior Sauvage Gift Set (EDT 100ml + Shower Gel 50ml)"},
  {"code": "A-201", "description": "Ajmal Wisal EDP 50ml"},
  {"code": "A-202", "description": "WISAL CPO 1/4 TOLA - AJMAL"},
  {"code": "A-203", "description": "Ajmal Eid Set: Wisal EDP 50ml + Wisal Attar quarter tola"},
  {"code": "H-301", "description": "الحرمين مسك نصف تولة"},
  {"code": "R-401", "description": "Rasasi Hawas 100ml"}
]
