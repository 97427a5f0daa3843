#!/usr/bin/env python3
"""Plans hubs that list every agent as a teacher of every course, with the built program, $PROGRAM."""
import json
import os
import subprocess

languages = ["Portuguese", "English", "Dutch", "German", "French"]
products = ["accounts", "billing", "technical", "sales"]


def plan(hub, *options):
    with open("hub.json", "w") as file:
        json.dump(hub, file)
    return subprocess.check_output([os.environ["PROGRAM"], "plan", *options, "hub.json"], text=True, timeout=60)


def with_teachers(hub, is_listed):
    def teachers(course):
        return [a["name"] for a in hub["agents"] if is_listed(a, course["teaches"])]

    return {**hub, "courses": [{**course, "teachers": teachers(course)} for course in hub["courses"]]}


def everyone(hub):
    return with_teachers(hub, lambda agent, skill: True)


def holders(hub):
    return with_teachers(hub, lambda agent, skill: skill in agent["languages"] + agent["skills"])


def hub_of(agents, demand, courses):
    return {"start": "2027-01-11", "weeks": 52, "languages": languages, "skills": products,
            "agents": agents, "demand": demand, "courses": courses}


# A busy half year, with each skill taught at three speeds. No new teacher helps.
for n in [25, 50]:
    peak = [{"from": "2027-01-11", "weeks": 26, "hours": 2 * n, "minimum": 2 * n}]
    hub = hub_of(
        [{"name": f"a{i}", "hours": 40, "languages": [languages[i % 5]], "skills": [products[i % 4]]} for i in range(n)],
        [{"language": language, "skill": product, "hours": n * 6 // 5, "minimum": n * 4 // 5, "special": peak}
         for language in languages for product in products],
        [{"name": f"{skill} {weeks}", "teaches": skill, "weeks": weeks, "hours": 48 // weeks, "seats": 4}
         for skill in languages + products for weeks in (4, 6, 12)],
    )
    assert plan(everyone(hub)) == plan(holders(hub))
