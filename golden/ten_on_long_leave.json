{
  "start": "2027-01-11",
  "weeks": 4,
  "languages": ["Dutch"],
  "skills": ["billing"],
  "agents": [
    {"name": "Anouk", "hours": 40, "languages": ["Dutch"], "skills": ["billing"], "leave": []},
    {"name": "Ana", "hours": 40, "languages": ["Dutch"], "skills": [], "leave": [{"from": "2027-01-18", "to": "2027-07-30"}]},
    {"name": "Bea", "hours": 40, "languages": ["Dutch"], "skills": [], "leave": [{"from": "2027-01-18", "to": "2027-07-30"}]},
    {"name": "Dan", "hours": 40, "languages": ["Dutch"], "skills": [], "leave": [{"from": "2027-01-18", "to": "2027-07-30"}]},
    {"name": "Eva", "hours": 40, "languages": ["Dutch"], "skills": [], "leave": [{"from": "2027-01-18", "to": "2027-07-30"}]},
    {"name": "Finn", "hours": 40, "languages": ["Dutch"], "skills": [], "leave": [{"from": "2027-01-18", "to": "2027-07-30"}]},
    {"name": "Gus", "hours": 40, "languages": ["Dutch"], "skills": [], "leave": [{"from": "2027-01-18", "to": "2027-07-30"}]},
    {"name": "Ida", "hours": 40, "languages": ["Dutch"], "skills": [], "leave": [{"from": "2027-01-18", "to": "2027-07-30"}]},
    {"name": "Jan", "hours": 40, "languages": ["Dutch"], "skills": [], "leave": [{"from": "2027-01-18", "to": "2027-07-30"}]},
    {"name": "Kai", "hours": 40, "languages": ["Dutch"], "skills": [], "leave": [{"from": "2027-01-18", "to": "2027-07-30"}]},
    {"name": "Lia", "hours": 40, "languages": ["Dutch"], "skills": [], "leave": [{"from": "2027-01-18", "to": "2027-07-30"}]},
    {"name": "Cas", "hours": 40, "languages": ["Dutch"], "skills": [], "leave": [{"from": "2027-01-11", "to": "2027-01-15"}]}
  ],
  "trainers": [
    {"name": "School", "hours": 40, "languages": [], "skills": ["billing"], "leave": []}
  ],
  "demand": [
    {"language": "Dutch", "skill": "billing", "hours": 20, "minimum": 10, "special": []}
  ],
  "courses": [
    {"name": "Billing", "teaches": "billing", "prerequisites": [], "weeks": 1, "hours": 8, "seats": 2, "teachers": ["School"]}
  ]
}
