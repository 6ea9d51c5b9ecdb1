{"agreements": [
  {"title": "The burnt farm", "made_on": "2026-01-10",
    "parties": [{"name": "Abu Bakarr", "village": "Mabang"},
      {"name": "Abubakarr", "village": "Mabang"}],
    "entries": [
      {"on": "2026-01-10", "change": {"promise": {"by": "Abu Bakarr", "to": "Abubakarr",
        "obligation": {"give": "3 boxes of nails"}, "conditions": [], "due": "2026-03-01"}}},
      {"on": "2026-01-20", "change": {"replacement": {"about": 1,
        "removed": "1 boxes of nails", "added": "1 box of nails",
        "agreed_by": ["Abu Bakarr", "Abubakarr"]}}},
      {"on": "2026-01-21", "change": {"note": {"about": 1, "from": "Abubakarr",
        "says": {"so_far": "2 boxes of nails"}}}},
      {"on": "2026-01-22", "change": {"note": {"about": 1, "from": "Abubakarr",
        "says": {"so_far": "1 box of nails"}}}}]},
  {"title": "The goats", "made_on": "2026-01-10",
    "parties": [{"name": "Musa", "village": "Mabang"}, {"name": "Fatu", "village": "Rokel"}],
    "entries": [
      {"on": "2026-01-10", "change": {"promise": {"by": "Musa", "to": "Fatu",
        "obligation": {"give": "1,200 leones"}, "conditions": []}}},
      {"on": "2026-01-20", "change": {"plan": {"about": 1, "each": "50 leones",
        "interval": "month", "first": "2026-01-31", "agreed_by": ["Musa", "Fatu"]}}},
      {"on": "2026-01-10", "change": {"plan": {"about": 1, "each": "300 leones",
        "interval": "month", "first": "2026-01-31", "agreed_by": ["Musa", "Fatu"]}}}]}
]}
