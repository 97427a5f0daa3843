{
  "start": "2027-01-11",
  "weeks": 5,
  "languages": ["Dutch", "English"],
  "skills": ["billing", "technical"],
  "agents": [
    {"name": "Marta", "hours": 40, "languages": ["English"], "skills": ["technical"], "leave": []},
    {"name": "Anouk", "hours": 40, "languages": ["Dutch"], "skills": ["billing"], "leave": []},
    {"name": "Rui", "hours": 40, "languages": ["English"], "skills": ["technical"], "leave": []},
    {"name": "Bram", "hours": 20, "languages": ["Dutch"], "skills": [], "leave": [{"from": "2027-01-25", "to": "2027-01-26"}, {"from": "2027-02-01", "to": "2027-02-05"}]}
  ],
  "trainers": [
    {"name": "School", "hours": 40, "languages": [], "skills": ["billing"], "leave": []}
  ],
  "demand": [
    {"language": "Dutch", "skill": "billing", "hours": 30, "minimum": 20, "special": [{"from": "2027-02-08", "weeks": 1, "hours": 38, "minimum": 20}]},
    {"language": "English", "skill": "technical", "hours": 30, "minimum": 20, "special": [{"from": "2027-01-25", "weeks": 1, "hours": 50, "minimum": 20}]}
  ],
  "courses": [
    {"name": "Billing", "teaches": "billing", "prerequisites": [], "weeks": 1, "hours": 8, "seats": 2, "teachers": ["School"]}
  ]
}
