#!/usr/bin/env python3
"""Plans hubs that list every agent as a teacher of every course, with the built program, $PROGRAM."""
import json
import os
import random
import subprocess

languages = ["Portuguese", "English", "Dutch", "German", "French"]
products = ["accounts", "billing", "technical", "sales"]


def plan(hub, *options):
    with open("hub.json", "w") as file:
        json.dump(hub, file)
    return subprocess.check_output([os.environ["PROGRAM"], "plan", *options, "hub.json"], text=True, timeout=60)


def with_teachers(hub, is_listed):
    def teachers(course):
        return [a["name"] for a in hub["agents"] if is_listed(a, course["teaches"])]

    return {**hub, "courses": [{**course, "teachers": teachers(course)} for course in hub["courses"]]}


def everyone(hub):
    return with_teachers(hub, lambda agent, skill: True)


def holders(hub):
    return with_teachers(hub, lambda agent, skill: skill in agent["languages"] + agent["skills"])


def hub_of(agents, demand, courses):
    return {"start": "2027-01-11", "weeks": 52, "languages": languages, "skills": products,
            "agents": agents, "demand": demand, "courses": courses}


# A busy half year, with each skill taught at three speeds. No new teacher helps.
for n in [25, 50]:
    peak = [{"from": "2027-01-11", "weeks": 26, "hours": 2 * n, "minimum": 2 * n}]
    hub = hub_of(
        [{"name": f"a{i}", "hours": 40, "languages": [languages[i % 5]], "skills": [products[i % 4]]} for i in range(n)],
        [{"language": language, "skill": product, "hours": n * 6 // 5, "minimum": n * 4 // 5, "special": peak}
         for language in languages for product in products],
        [{"name": f"{skill} {weeks}", "teaches": skill, "weeks": weeks, "hours": 48 // weeks, "seats": 4}
         for skill in languages + products for weeks in (4, 6, 12)],
    )
    assert plan(everyone(hub)) == plan(holders(hub))


def busy_hub(seed):
    """25 agents with little time to spare, leave, peaks, and two to four courses for each skill."""
    rng = random.Random(seed)

    def agent(number):
        day = f"2027-{rng.randint(2, 12):02}-{rng.randint(10, 18)}"
        return {"name": f"a{number}", "hours": rng.choice([20, 30, 40, 40]),
                "languages": rng.sample(languages, rng.choice([1, 1, 2])), "skills": rng.sample(products, rng.choice([1, 2])),
                "leave": [{"from": day, "to": day[:-2] + "28"}]}

    def call(language, product):
        hours = int(sum(a["hours"] for a in agents) / 20 * rng.uniform(0.5, 1.3))
        peak = {"from": "2027-03-01", "weeks": rng.randint(1, 20), "hours": hours * 3 // 2, "minimum": hours * 3 // 2}
        return {"language": language, "skill": product, "hours": hours, "minimum": hours * 9 // 10,
                "special": [peak] if rng.random() < 0.3 else []}

    def course(skill, number):
        return {"name": f"{skill} {number}", "teaches": skill, "weeks": rng.choice([2, 4, 6, 12]),
                "hours": rng.choice([4, 8, 12, 16]), "seats": rng.randint(2, 6)}

    agents = [agent(number) for number in range(25)]
    return hub_of(agents, [call(language, product) for language in languages for product in products],
                  [course(skill, number) for skill in languages + products for number in range(rng.randint(2, 4))])


def processor_seconds(hub):
    before = os.times().children_user
    plan(hub)
    return os.times().children_user - before


# Listing everyone mustn't multiply the work. Comparing the two allows for a slow or busy machine.
for seed in range(6):
    hub = busy_hub(seed)
    few, many = processor_seconds(holders(hub)), processor_seconds(everyone(hub))
    assert many <= 5 * few + 2, f"hub {seed} takes {many:.1f} s, and {few:.1f} s with only today's holders"
