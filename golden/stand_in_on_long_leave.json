{
  "start": "2027-01-11",
  "weeks": 4,
  "languages": ["Dutch", "German"],
  "skills": ["billing", "technical"],
  "agents": [
    {"name": "Anouk", "hours": 40, "languages": ["Dutch"], "skills": ["billing"], "leave": []},
    {"name": "Bram", "hours": 40, "languages": ["Dutch"], "skills": [], "leave": [{"from": "2027-01-22", "to": "2027-07-30"}]},
    {"name": "Cas", "hours": 40, "languages": ["Dutch"], "skills": [], "leave": [{"from": "2027-01-11", "to": "2027-01-15"}]},
    {"name": "Eva", "hours": 40, "languages": ["German"], "skills": ["technical"], "leave": []},
    {"name": "Jonas", "hours": 40, "languages": ["German"], "skills": [], "leave": [{"from": "2026-12-12", "to": "2027-01-10"}, {"from": "2027-01-25", "to": "2027-02-02"}, {"from": "2027-02-01", "to": "2027-07-30"}]},
    {"name": "Lena", "hours": 40, "languages": ["German"], "skills": [], "leave": [{"from": "2027-01-11", "to": "2027-01-15"}]}
  ],
  "trainers": [
    {"name": "School", "hours": 40, "languages": [], "skills": ["billing", "technical"], "leave": []}
  ],
  "demand": [
    {"language": "Dutch", "skill": "billing", "hours": 20, "minimum": 10, "special": []},
    {"language": "German", "skill": "technical", "hours": 20, "minimum": 8, "special": []}
  ],
  "courses": [
    {"name": "Billing", "teaches": "billing", "prerequisites": [], "weeks": 1, "hours": 8, "seats": 2, "teachers": ["School"]},
    {"name": "Technical", "teaches": "technical", "prerequisites": [], "weeks": 1, "hours": 8, "seats": 2, "teachers": ["School"]}
  ]
}
