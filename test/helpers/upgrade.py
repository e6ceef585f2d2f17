"""In the old data, Trike is held for Ann, who is disabled, Bus is held for Cy, and Bo is waiting."""
import datetime, pathlib, tarfile
from server import running_server


def stranded(mechanic):
    repairs = [person["repair"] for person in mechanic.call("desk/overview")["stranded"]]
    return {repair["customer_name"]: repair for repair in repairs}


with tarfile.open(pathlib.Path(__file__).with_name("before_deadlines.tar.gz")) as saved:
    saved.extractall()

started = datetime.datetime.now(datetime.timezone.utc)
with running_server() as admin:
    holders = stranded(admin)
    bikes = {name: repair["loan"]["offered"]["bike"]["name"] for name, repair in holders.items()}
    assert bikes == {"Cy": "Bus", "Bo": "Trike"}, bikes
    for repair in holders.values():
        hours_left = (datetime.datetime.fromisoformat(repair["held_until"]) - started).total_seconds() / 3600
        assert 18 <= hours_left <= 92, hours_left

    desk = admin.call("desk/overview")
    assert desk["started"] == [] and desk["late"] == 0 and len(desk["unranked"]) == 3, desk
    assert not any(repair.get("stand") or repair.get("promised") for repair in desk["unranked"])

    ann = next(it for it in admin.call("desk/overview")["unranked"] if it["customer_name"] == "Ann")
    admin.call("requests/set_wants_loaner", id=ann["id"], wants_loaner=True)

# A later start doesn't move a deadline, or undo what the mechanic asked for.
with running_server() as admin:
    later = stranded(admin)
    assert later.pop("Ann")["loan"] == "waiting" and later == holders, later
