{
  "start": "2027-01-11",
  "weeks": 4,
  "languages": ["Dutch", "German"],
  "skills": ["billing"],
  "agents": [
    {"name": "Anouk", "hours": 40, "languages": ["Dutch"], "skills": ["billing"], "leave": []},
    {"name": "Bram", "hours": 40, "languages": ["Dutch"], "skills": [], "leave": []},
    {"name": "Lena", "hours": 40, "languages": ["German"], "skills": [], "leave": [{"from": "2027-01-22", "to": "2027-07-30"}]},
    {"name": "Jonas", "hours": 40, "languages": ["German"], "skills": [], "leave": [{"from": "2027-01-11", "to": "2027-01-15"}]}
  ],
  "trainers": [
    {"name": "School", "hours": 40, "languages": [], "skills": ["billing"], "leave": []}
  ],
  "demand": [
    {"language": "Dutch", "skill": "billing", "hours": 20, "minimum": 10, "special": []}
  ],
  "courses": [
    {"name": "Billing in German", "teaches": "billing", "prerequisites": ["German"], "weeks": 1, "hours": 8, "seats": 2, "teachers": ["School"]},
    {"name": "Billing", "teaches": "billing", "prerequisites": [], "weeks": 1, "hours": 8, "seats": 2, "teachers": ["Lena", "Jonas"]}
  ]
}
