{
  "start": "2027-01-11",
  "weeks": 4,
  "languages": ["Dutch", "English", "German"],
  "skills": ["billing"],
  "agents": [
    {"name": "Anouk", "hours": 36, "languages": ["Dutch"], "skills": ["billing"], "leave": [{"from": "2027-01-18", "to": "2027-01-22"}]},
    {"name": "Bram", "hours": 36, "languages": ["English"], "skills": ["billing"], "leave": []}
  ],
  "trainers": [
    {"name": "School", "hours": 40, "languages": ["Dutch", "German"], "skills": [], "leave": []}
  ],
  "demand": [
    {"language": "Dutch", "skill": "billing", "hours": 24, "minimum": 16, "special": []},
    {"language": "German", "skill": "billing", "hours": 10, "minimum": 0, "special": []}
  ],
  "courses": [
    {"name": "Dutch", "teaches": "Dutch", "prerequisites": ["billing"], "weeks": 1, "hours": 8, "seats": 2, "teachers": ["School"]},
    {"name": "German", "teaches": "German", "prerequisites": ["Dutch", "English"], "weeks": 1, "hours": 30, "seats": 2, "teachers": ["School"]}
  ]
}
