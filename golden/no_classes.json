{
  "start": "2027-01-11",
  "weeks": 7,
  "languages": ["English"],
  "skills": ["billing"],
  "agents": [
    {"name": "Marta", "hours": 40, "languages": ["English"], "skills": ["billing"], "leave": [{"from": "2027-01-11", "to": "2027-01-14"}]},
    {"name": "Rui", "hours": 40, "languages": ["English"], "skills": ["billing"], "leave": [{"from": "2027-01-18", "to": "2027-01-29"}, {"from": "2027-02-08", "to": "2027-02-12"}]},
    {"name": "Sofia", "hours": 36, "languages": ["English"], "skills": ["billing"], "leave": []},
    {"name": "Jonas", "hours": 30, "languages": ["English"], "skills": ["billing"], "leave": []},
    {"name": "Hugo", "hours": 10, "languages": ["English"], "skills": ["billing"], "leave": []}
  ],
  "trainers": [],
  "demand": [
    {"language": "English", "skill": "billing", "hours": 100, "minimum": 80, "special": [{"from": "2027-02-15", "weeks": 1, "hours": 170, "minimum": 160}]}
  ],
  "courses": []
}
