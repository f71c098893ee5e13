{"title": "Registrar", "as_of": "2026-12-31", "experience": {"months": 24}}
