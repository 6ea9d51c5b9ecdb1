{"agreements": [
  {"title": "The swamp field", "made_on": "2026-10-05",
    "parties": [{"name": "Musa", "village": "Mabang"}, {"name": "Fatu", "village": "Rokel"}],
    "entries": [{"on": "2026-10-05", "change": {"promise": {"by": "Musa", "to": "Fatu",
      "obligation": {"give": "6 bags of rice"}, "conditions": [], "due": "2026-12-01"}}}]},
  {"title": "The fence", "made_on": "2026-10-05",
    "parties": [{"name": "Musa", "village": "Mabang"}, {"name": "Sorie", "village": "Yoni"}],
    "entries": [{"on": "2026-10-05", "change": {"promise": {"by": "Musa", "to": "Sorie",
      "obligation": {"act": "mend the fence"}, "conditions": []}}}]}
]}
