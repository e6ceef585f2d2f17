"""Fills the built server with 500 open repairs and 30 loaners, and checks the desk."""
import datetime, random, time
from server import running_server


def fill(mechanic):
    dice = random.Random(1)

    def load():
        return {"seats": dice.randint(0, 4), "kilos": dice.randint(1, 150)}

    for number in range(30):
        mechanic.call("loaners/add", bike={"name": f"Spare {number}", "model": "", "capacity": load()})
    for number in range(500):
        request = {"bike": "Bullitt", "problem": "x" * 1000, "need": load()}
        job_id = mechanic.call("repairs/book", customer_name=f"Rider {number}", request=request)
        change = {"was": None, "now": {"minutes": dice.randint(5, 600)}}
        mechanic.call("repairs/estimate", id=job_id, change=change)


def check(mechanic):
    started = time.monotonic()
    ranked = mechanic.call("desk/overview")["ranked"]
    print(f"The desk took {time.monotonic() - started:.3f} s.")

    rates = [step["people"] / step["minutes"] for step in ranked]
    assert len(ranked) == 500 and rates == sorted(rates, reverse=True)
    helping = [step for step in ranked if step.get("helps")]
    assert helping and len({step["helps"]["id"] for step in helping}) == len(helping)
    for step in helping:
        need, capacity = step["helps"]["request"]["need"], step["frees"]["capacity"]
        assert need["seats"] <= capacity["seats"] and need["kilos"] <= capacity["kilos"]


def plan_and_check(mechanic):
    """Promises every repair, and starts the last. Only the longest is due, since it takes 12 days."""
    soon = datetime.date.today() + datetime.timedelta(days=7)
    day = str(soon + datetime.timedelta(days=-soon.weekday() % 7))
    repairs = [step["repair"] for step in mechanic.call("desk/overview")["ranked"]]
    for repair in repairs:
        mechanic.call("promises/set", seen={"id": repair["id"]}, day=day)
    longest, last = repairs[-2:]
    mechanic.call("stands/start", id=longest["id"])
    stand = mechanic.call("repairs/one", id=longest["id"])["stand"]
    mechanic.call("stands/put_down", seen={"id": longest["id"], "mechanic_id": stand["mechanic_id"]}, minutes=6000)
    mechanic.call("stands/start", id=last["id"])

    desk = mechanic.call("desk/overview")
    assert [step["repair"]["id"] for step in desk["started"]] == [last["id"]]
    assert len(desk["ranked"]) == 499 and desk["ranked"][0]["repair"]["id"] == longest["id"]
    others = sum(repair["estimate"]["minutes"] for repair in repairs if repair is not longest)
    assert mechanic.call("promises/work_by", id=longest["id"], day=day) == others


def move_and_check(mechanic):
    """Moves all 500 promises on by a week, and closes the list of walk-ins to call."""
    promised = mechanic.call("rescheduling/list")
    day, ids = promised[0]["day"], [repair["id"] for repair in promised]
    new_day = str(datetime.date.fromisoformat(day) + datetime.timedelta(days=7))
    started = time.monotonic()
    mechanic.call("rescheduling/move_day", seen={"day": day, "ids": ids}, new_day=new_day)
    print(f"The move took {time.monotonic() - started:.3f} s.")

    to_call = mechanic.call("call_list/mine")
    shown = [{"id": it["repair"]["id"], "last_move": it["last_move"]} for it in to_call]
    assert len(ids) == 500 and [it["id"] for it in shown] == ids
    mechanic.call("call_list/close", shown=shown)
    assert mechanic.call("call_list/mine") == []
    assert mechanic.call("rescheduling/list") == [repair | {"day": new_day} for repair in promised]


with running_server() as admin:
    fill(admin)
    check(admin)
    plan_and_check(admin)
    move_and_check(admin)
