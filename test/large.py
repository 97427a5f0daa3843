#!/usr/bin/env python3
"""Plans a year for 200 agents, 20 languages and 8 products with the built program, $PROGRAM."""
import datetime
import json
import os
import random
import re
import subprocess

rng = random.Random(1)
start = datetime.date(2027, 1, 11)
languages = [f"language{n}" for n in range(20)]
products = [f"product{n}" for n in range(8)]
popularity = [1 / (n + 1) ** 1.3 for n in range(len(languages))]


def agent(number):
    first_day = start + datetime.timedelta(rng.randrange(364))
    return {
        "name": f"agent{number}",
        "hours": rng.choice([20, 30, 36, 40]),
        "languages": rng.choices(languages, popularity, k=2),
        "skills": rng.choices(products, k=2),
        "leave": [{"from": str(first_day), "to": str(first_day + datetime.timedelta(9))}],
    }


def has(person, skill):
    return skill in person["languages"] + person["skills"]


def demand(language, product):
    takers = [a for a in agents if has(a, language) and has(a, product)]
    hours = sum(a["hours"] for a in takers) // 5
    minimum = hours // 2 if len(takers) > 2 else 0
    return {"language": language, "skill": product, "hours": hours, "minimum": minimum}


def course(skill):
    teachers = [a["name"] for a in agents if has(a, skill)][:3]
    weeks = 12 if skill in languages else 3
    return {"name": skill, "teaches": skill, "weeks": weeks, "hours": 8, "seats": 4, "teachers": teachers}


agents = [agent(number) for number in range(200)]
hub = {
    "start": str(start),
    "weeks": 52,
    "languages": languages,
    "skills": products,
    "agents": agents,
    "demand": [demand(language, product) for language in languages for product in products],
    "courses": [course(skill) for skill in languages + products],
}


def plan(*options):
    with open("large.json", "w") as file:
        json.dump(hub, file)
    return subprocess.check_output([os.environ["PROGRAM"], "plan", *options, "large.json"], text=True)


def classes(output):
    return output.split("TRAINING CALENDAR")[1].split("Trainees spend")[0]


def hours_under(output):
    return int(re.search(r"under the minimum: \d+ \((\d+) h in all\)\n$", output)[1])


output = plan()
assert "can take it" in output.split("ABSENCES TODAY")[0], output
assert output.endswith("Every kind of call has cover when any one agent is away.\n"), output[-2000:]

# The same hub with limits on study, and a peak in every fifth kind of call.
hub["study"] = {"weekly": 12, "total": 130}
for call in hub["demand"][::5]:
    monday = start + datetime.timedelta(7 * rng.randrange(52))
    call["special"] = [{"from": str(monday), "weeks": 2, "hours": call["hours"] * 6, "minimum": call["hours"] * 6}]
output = plan()
assert "SEATS THAT AN ORDINARY WEEK DOESN'T NEED" in output, output
assert 2 * hours_under(output) < hours_under(plan("--ordinary")), output[-2000:]

# The same again, but everyone wants to learn everything, and each class has a seat for them all.
for entry in hub["courses"]:
    entry["seats"] = len(agents)
plain = plan()
for entry in agents:
    entry["wants"] = languages + products
output = plan()
assert output.count("(volunteer)") > len(agents) and "Still waiting for a seat:" in output, output
assert classes(re.sub(r", \w+ \(volunteer\)", "", output)) == classes(plain), output
assert hours_under(output) <= hours_under(plain), output[-2000:]
