{
  "start": "2027-01-11",
  "weeks": 8,
  "languages": ["Dutch", "English"],
  "skills": ["billing"],
  "agents": [
    {"name": "Anouk", "hours": 36, "languages": ["Dutch"], "skills": ["billing"], "leave": [{"from": "2027-02-01", "to": "2027-02-05"}]},
    {"name": "Bram", "hours": 36, "languages": ["English"], "skills": ["billing"], "leave": []}
  ],
  "trainers": [
    {"name": "School", "hours": 40, "languages": ["Dutch"], "skills": [], "leave": []}
  ],
  "demand": [
    {"language": "Dutch", "skill": "billing", "hours": 24, "minimum": 16, "special": []}
  ],
  "courses": [
    {"name": "Evening Dutch", "teaches": "Dutch", "prerequisites": [], "weeks": 6, "hours": 4, "seats": 2, "teachers": ["School"]},
    {"name": "Intensive Dutch", "teaches": "Dutch", "prerequisites": [], "weeks": 2, "hours": 20, "seats": 2, "teachers": ["School"]}
  ],
  "study": {"total": 40}
}
