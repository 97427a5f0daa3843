{
  "start": "2027-01-11",
  "weeks": 4,
  "languages": ["Dutch", "English"],
  "skills": ["billing"],
  "agents": [
    {"name": "Anouk", "hours": 36, "languages": ["Dutch"], "skills": ["billing"], "leave": []},
    {"name": "Bram", "hours": 36, "languages": ["Dutch"], "skills": [], "leave": []},
    {"name": "Marta", "hours": 36, "languages": ["English"], "skills": [], "leave": [{"from": "2027-01-18", "to": "2027-01-21"}], "wants": ["billing"]},
    {"name": "Hugo", "hours": 9, "languages": ["English"], "skills": [], "leave": [], "wants": ["billing"]},
    {"name": "Rui", "hours": 36, "languages": ["English"], "skills": [], "leave": [], "wants": ["billing"], "study": {"weekly": 9}},
    {"name": "Sofia", "hours": 36, "languages": ["English"], "skills": [], "leave": [], "wants": ["billing"], "study": {"total": 19}},
    {"name": "Mia", "hours": 25, "languages": ["English"], "skills": [], "leave": [{"from": "2027-01-18", "to": "2027-01-20"}], "wants": ["billing"], "study": {"weekly": 10, "total": 20}}
  ],
  "trainers": [
    {"name": "School", "hours": 40, "languages": [], "skills": ["billing"], "leave": []}
  ],
  "demand": [
    {"language": "Dutch", "skill": "billing", "hours": 24, "minimum": 16, "special": []}
  ],
  "courses": [
    {"name": "Billing", "teaches": "billing", "prerequisites": [], "weeks": 2, "hours": 10, "seats": 6, "teachers": ["School"]}
  ]
}
