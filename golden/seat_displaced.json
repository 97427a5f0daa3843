{
  "start": "2027-01-11",
  "weeks": 6,
  "languages": ["Dutch", "German"],
  "skills": ["billing"],
  "agents": [
    {"name": "Anouk", "hours": 36, "languages": ["Dutch"], "skills": ["billing"], "leave": [{"from": "2027-02-08", "to": "2027-02-12"}]},
    {"name": "Bram", "hours": 36, "languages": ["Dutch"], "skills": [], "leave": [{"from": "2027-02-08", "to": "2027-02-12"}]},
    {"name": "Jonas", "hours": 36, "languages": ["German"], "skills": ["billing"], "leave": []}
  ],
  "trainers": [
    {"name": "School", "hours": 40, "languages": ["Dutch"], "skills": ["billing"], "leave": []}
  ],
  "demand": [
    {"language": "Dutch", "skill": "billing", "hours": 24, "minimum": 16, "special": []}
  ],
  "courses": [
    {"name": "Billing", "teaches": "billing", "prerequisites": [], "weeks": 1, "hours": 10, "seats": 2, "teachers": ["School"]},
    {"name": "Dutch", "teaches": "Dutch", "prerequisites": [], "weeks": 3, "hours": 8, "seats": 2, "teachers": ["School"]}
  ]
}
