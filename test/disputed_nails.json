{"agreements": [
  {"title": "The swamp field", "made_on": "2026-10-05",
    "parties": [{"name": "Musa", "village": "Mabang"}, {"name": "Fatu", "village": "Rokel"},
      {"name": "Sorie", "village": "Yoni"}],
    "entries": [
      {"on": "2026-10-05", "change": {"event": {"what": "the harvest is in",
        "expected": "2026-11-15"}}},
      {"on": "2026-10-05", "change": {"promise": {"by": "Musa", "to": "Fatu",
        "obligation": {"give": "3 boxes of nails"}, "conditions": [], "due": "2026-11-01"}}},
      {"on": "2026-10-05", "change": {"promise": {"by": "Fatu", "to": "Musa",
        "obligation": {"act": "return the field"}, "conditions": [2], "within": 14}}},
      {"on": "2026-10-05", "change": {"promise": {"by": "Musa", "to": "Sorie",
        "obligation": {"give": "2 goats"}, "conditions": [1], "within": 7}}},
      {"on": "2026-11-10", "change": {"note": {"about": 2, "from": "Sorie",
        "says": {"so_far": "3 boxes of nails"}}}},
      {"on": "2026-11-12", "change": {"note": {"about": 2, "from": "Fatu",
        "says": {"so_far": "1 boxes of nails"}, "remark": "Two were empty",
        "typed_unit": "box of nails"}}}]}
]}
