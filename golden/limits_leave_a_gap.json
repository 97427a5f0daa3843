{
  "start": "2027-01-11",
  "weeks": 4,
  "languages": ["Dutch"],
  "skills": ["billing"],
  "agents": [
    {"name": "Anouk", "hours": 36, "languages": ["Dutch"], "skills": ["billing"], "leave": [], "study": {"weekly": 0, "total": 0}},
    {"name": "Bram", "hours": 36, "languages": ["Dutch"], "skills": [], "leave": [], "study": {"total": 19}},
    {"name": "Eva", "hours": 20, "languages": ["Dutch"], "skills": [], "leave": [], "study": {"weekly": 10}}
  ],
  "trainers": [],
  "demand": [
    {"language": "Dutch", "skill": "billing", "hours": 24, "minimum": 16, "special": []}
  ],
  "courses": [
    {"name": "Billing", "teaches": "billing", "prerequisites": [], "weeks": 2, "hours": 10, "seats": 2, "teachers": ["Anouk"]}
  ]
}
