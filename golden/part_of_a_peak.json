{
  "start": "2027-01-11",
  "weeks": 6,
  "languages": ["English", "French"],
  "skills": ["billing"],
  "agents": [
    {"name": "Marta", "hours": 40, "languages": ["English"], "skills": ["billing"], "leave": []},
    {"name": "Rui", "hours": 40, "languages": ["English"], "skills": ["billing"], "leave": []},
    {"name": "Hugo", "hours": 10, "languages": ["English"], "skills": [], "leave": []},
    {"name": "Luc", "hours": 36, "languages": ["French"], "skills": ["billing"], "leave": []},
    {"name": "Manon", "hours": 36, "languages": ["French"], "skills": ["billing"], "leave": []},
    {"name": "Zoe", "hours": 20, "languages": ["French"], "skills": [], "leave": []}
  ],
  "trainers": [
    {"name": "School", "hours": 40, "languages": [], "skills": ["billing"], "leave": []}
  ],
  "demand": [
    {"language": "English", "skill": "billing", "hours": 36, "minimum": 24, "special": [{"from": "2027-01-11", "weeks": 1, "hours": 90, "minimum": 84}, {"from": "2027-02-01", "weeks": 1, "hours": 100, "minimum": 95}]},
    {"language": "French", "skill": "billing", "hours": 20, "minimum": 10, "special": [{"from": "2027-02-08", "weeks": 1, "hours": 80, "minimum": 72}]}
  ],
  "courses": [
    {"name": "Billing", "teaches": "billing", "prerequisites": [], "weeks": 2, "hours": 5, "seats": 2, "teachers": ["School"]}
  ]
}
