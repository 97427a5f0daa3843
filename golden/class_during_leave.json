{
  "start": "2027-01-11",
  "weeks": 6,
  "languages": ["Dutch", "English"],
  "skills": ["billing"],
  "agents": [
    {"name": "Anouk", "hours": 36, "languages": ["Dutch"], "skills": ["billing"], "leave": [{"from": "2027-01-25", "to": "2027-01-29"}]},
    {"name": "Bram", "hours": 36, "languages": ["English"], "skills": ["billing"], "leave": []}
  ],
  "trainers": [
    {"name": "School", "hours": 40, "languages": ["Dutch"], "skills": [], "leave": []}
  ],
  "demand": [
    {"language": "Dutch", "skill": "billing", "hours": 24, "minimum": 16, "special": []}
  ],
  "courses": [
    {"name": "Dutch", "teaches": "Dutch", "prerequisites": [], "weeks": 4, "hours": 8, "seats": 2, "teachers": ["School"]}
  ]
}
