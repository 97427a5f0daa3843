{
  "start": "2027-01-11",
  "weeks": 5,
  "languages": ["Dutch", "French"],
  "skills": ["billing"],
  "agents": [
    {"name": "Anouk", "hours": 36, "languages": ["Dutch"], "skills": ["billing"], "leave": []},
    {"name": "Bram", "hours": 36, "languages": ["Dutch"], "skills": [], "leave": []},
    {"name": "Luc", "hours": 36, "languages": ["French"], "skills": ["billing"], "leave": []},
    {"name": "Manon", "hours": 36, "languages": ["French"], "skills": ["billing"], "leave": []},
    {"name": "Zoe", "hours": 20, "languages": ["French"], "skills": [], "leave": [], "wants": ["billing"]}
  ],
  "trainers": [
    {"name": "School", "hours": 40, "languages": [], "skills": ["billing"], "leave": []}
  ],
  "demand": [
    {"language": "Dutch", "skill": "billing", "hours": 24, "minimum": 16, "special": []},
    {"language": "French", "skill": "billing", "hours": 20, "minimum": 10, "special": [{"from": "2027-02-01", "weeks": 1, "hours": 80, "minimum": 60}]}
  ],
  "courses": [
    {"name": "Billing", "teaches": "billing", "prerequisites": [], "weeks": 2, "hours": 5, "seats": 2, "teachers": ["School"]}
  ]
}
