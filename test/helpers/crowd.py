"""Fills the built server with 500 open repairs and 30 loaners, and checks the desk."""
import random, time
from server import running_server


def fill(mechanic):
    dice = random.Random(1)

    def load():
        return {"seats": dice.randint(0, 4), "kilos": dice.randint(1, 150)}

    for number in range(30):
        mechanic.call("loaners/add", bike={"name": f"Spare {number}", "model": "", "capacity": load()})
    for number in range(500):
        request = {"bike": "Bullitt", "problem": "x" * 1000, "need": load()}
        job_id = mechanic.call("repairs/book", customer_name=f"Rider {number}", request=request)
        change = {"was": None, "now": {"minutes": dice.randint(5, 600)}}
        mechanic.call("repairs/estimate", id=job_id, change=change)


def check(mechanic):
    started = time.monotonic()
    ranked = mechanic.call("desk/overview")["ranked"]
    print(f"The desk took {time.monotonic() - started:.3f} s.")

    rates = [step["people"] / step["minutes"] for step in ranked]
    assert len(ranked) == 500 and rates == sorted(rates, reverse=True)
    helping = [step for step in ranked if step.get("helps")]
    assert helping and len({step["helps"]["id"] for step in helping}) == len(helping)
    for step in helping:
        need, capacity = step["helps"]["request"]["need"], step["frees"]["capacity"]
        assert need["seats"] <= capacity["seats"] and need["kilos"] <= capacity["kilos"]


with running_server() as admin:
    fill(admin)
    check(admin)
