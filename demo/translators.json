{"translators": [
  {"name": "anna", "languages": ["de"], "capacity": 2000},
  {"name": "luc", "languages": ["fr", "es"], "capacity": 3000}
]}
