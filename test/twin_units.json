{"agreements": [
  {"title": "The burnt barn", "made_on": "2026-01-10",
    "parties": [{"name": "Musa", "village": "Mabang"}, {"name": "Fatu", "village": "Mabang"}],
    "entries": [
      {"on": "2026-01-10", "change": {"promise": {"by": "Musa", "to": "Fatu",
        "obligation": {"give": "5 boxes of nails"}, "conditions": [], "due": "2026-03-01"}}},
      {"on": "2026-01-20", "change": {"replacement": {"about": 1, "removed": "2 boxes of nails",
        "added": "4 box of nails", "agreed_by": ["Musa", "Fatu"]}}},
      {"on": "2026-02-01", "change": {"note": {"about": 1, "from": "Musa",
        "says": {"so_far": "3 boxes of nails"}}}},
      {"on": "2026-02-02", "change": {"note": {"about": 1, "from": "Fatu",
        "says": {"so_far": "2 boxes of nails"}}}},
      {"on": "2026-02-01", "change": {"note": {"about": 1, "from": "Musa",
        "says": {"so_far": "4 box of nails"}}}},
      {"on": "2026-02-02", "change": {"note": {"about": 1, "from": "Fatu",
        "says": {"so_far": "1 box of nails"}}}}]}
]}
