{
  "start": "2027-01-11",
  "weeks": 4,
  "languages": ["Dutch", "German"],
  "skills": ["billing"],
  "agents": [
    {"name": "Anouk", "hours": 40, "languages": ["Dutch"], "skills": ["billing"], "leave": [{"from": "2027-02-01", "to": "2027-02-05"}]},
    {"name": "Eva", "hours": 40, "languages": ["Dutch"], "skills": ["billing"], "leave": [{"from": "2027-02-01", "to": "2027-02-05"}]},
    {"name": "Bram", "hours": 40, "languages": ["Dutch"], "skills": [], "leave": []},
    {"name": "Jonas", "hours": 40, "languages": ["German"], "skills": [], "leave": []}
  ],
  "trainers": [
    {"name": "School", "hours": 40, "languages": [], "skills": ["billing"], "leave": []},
    {"name": "Hugo", "hours": 40, "languages": [], "skills": ["billing"], "leave": [{"from": "2027-01-11", "to": "2027-07-30"}]}
  ],
  "demand": [
    {"language": "Dutch", "skill": "billing", "hours": 24, "minimum": 16, "special": []}
  ],
  "courses": [
    {"name": "Billing in German", "teaches": "billing", "prerequisites": ["German"], "weeks": 1, "hours": 8, "seats": 2, "teachers": ["School"]},
    {"name": "Billing", "teaches": "billing", "prerequisites": [], "weeks": 1, "hours": 8, "seats": 2, "teachers": ["Hugo", "Jonas"]}
  ]
}
