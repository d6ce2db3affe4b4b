#!/usr/bin/env python3
# Runs the built program on a tower whose shared systems keep failing. Emergencies are waiting for
# the list, so it mustn't take long.
import datetime
import http.server
import json
import os
import random
import resource
import subprocess
import threading

max_cpu_seconds = 20

# Trying each place against each request is 16 times the work in a tower that's 4 times the size.
# Anything that goes through the whole tower once more is 64 times.
max_growth = 32

random.seed(1)
now = datetime.datetime.now(datetime.timezone.utc)
replies = {}


class Services(http.server.BaseHTTPRequestHandler):
    def do_GET(self):
        body = json.dumps(replies[self.path.split("?")[0]]).encode()
        self.send_response(200)
        self.send_header("Content-Length", str(len(body)))
        self.end_headers()
        self.wfile.write(body)

    def log_message(self, *_):
        pass


server = http.server.ThreadingHTTPServer(("127.0.0.1", int(os.environ["PORT"])), Services)
threading.Thread(target=server.serve_forever, daemon=True).start()
url = f"http://127.0.0.1:{server.server_port}"


# One system of each kind serves the whole tower.
def build_tower(size):
    apartments = [f"{floor}-{column}" for column in range(25) for floor in range(size // 25)]
    kinds = {"loop": "heating_loop", "riser": "water_pipe", "stack": "drain", "roof": "roof"}
    replies["/buildings/tower/layout"] = {
        "apartments": [{"id": id, "floor": int(id.split("-")[0])} for id in apartments],
        "systems": [{"id": id, "kind": kind, "apartments": apartments} for id, kind in kinds.items()],
    }
    return apartments


# Every apartment calls three times in two days.
def outage(apartments, symptom, days_ago, is_repaired):
    for apartment in apartments * 3:
        reported = now - datetime.timedelta(days=days_ago + random.uniform(0, 2))
        repaired = now - datetime.timedelta(days=days_ago)
        yield {
            "building": "tower", "apartment": apartment, "symptom": symptom, "urgency": "emergency",
            "reported_at": reported.isoformat(), "status": "repaired" if is_repaired else "open",
            "repaired_at": repaired.isoformat() if is_repaired else None,
        }


# A busy machine affects this less than it does the clock.
def cpu_seconds():
    usage = resource.getrusage(resource.RUSAGE_CHILDREN)
    return usage.ru_utime + usage.ru_stime


# Returns the list, and the time that it took.
def run(records, *options):
    replies["/requests"] = {"requests": [{"id": f"R{at}", **r} for at, r in enumerate(records)]}
    before = cpu_seconds()
    output = subprocess.run(
        [os.environ["PROGRAM"], *options],
        env={**os.environ, "REPAIRS_URL": url, "LAYOUTS_URL": url},
        check=True, stdout=subprocess.PIPE, text=True,
    ).stdout
    return output, cpu_seconds() - before


tower = build_tower(1000)
output, seconds = run(r for ago in range(0, 50, 10) for r in outage(tower, "no_heat", ago, ago > 0))
print(f"The fifth outage took {seconds:.1f} s.")
assert "of 1,000 apartments\n  Look for a heating failure in loop, before 0-0\n" in output
assert output.count("CAME BACK") == 3000
too_slow = ["the fifth outage"] if seconds > max_cpu_seconds else []

# The whole tower waited all winter, and one tenant called again every 4 days. Closed requests
# support an inspection for each of those calls, and reopened ones join them into one.
for status, inspections in [("repaired", 20), ("open", 1)]:
    waited = [{**r, "status": status, "repaired_at": now.isoformat()}
              for r in outage(tower, "no_heat", 85, True)]
    calls = [{**waited[-1], "status": "open", "repaired_at": None,
              "reported_at": (now - datetime.timedelta(days=ago)).isoformat()}
             for ago in range(0, 80, 4)]
    output, seconds = run(waited + calls)
    print(f"A winter's wait, {status}, took {seconds:.1f} s.")
    assert output.count("of 1,000 apartments\n") == inspections and "single visit" not in output
    if seconds > max_cpu_seconds:
        too_slow.append(f"a winter's wait, {status}")

# Every place on the loop has a result. If they are all clear, the fifth outage is a single visit
# for each apartment, which lists every place upstream of it.
for outcome, visits in [("found", 1), ("clear", 1000)]:
    replies["/buildings/tower/results"] = {"results": [
        {"id": f"V{at:03}", "system": "loop", "failure": "heating", "apartment": apartment,
         "outcome": outcome, "checked_at": now.isoformat()} for at, apartment in enumerate(tower)
    ]}
    outages = (r for ago in range(0, 50, 10) for r in outage(tower, "no_heat", ago, ago > 0))
    output, seconds = run(outages, "--results")
    print(f"The fifth outage, with every place {outcome}, took {seconds:.1f} s.")
    assert output.count("EMERGENCY") == visits and output.count("CAME BACK") == 3000
    assert "Look for" not in output and "Rule out" not in output
    if seconds > max_cpu_seconds:
        too_slow.append(f"every place {outcome}")

# One apartment's calls fill nearly all of the largest reply.
call = next(outage(tower, "lock", 0, False))
output, seconds = run([call] * 80_000)
print(f"One apartment's 80,000 calls took {seconds:.1f} s.")
assert output.count("single visit") == 1 and output.count("\n  - R") == 80_000
if seconds > max_cpu_seconds:
    too_slow.append("one apartment's calls")

# Each outage is so many days ago, and is repaired or not.
histories = {
    "repaired long before": [(0, False), (60, True)],
    "repaired just before": [(0, False), (3, True)],
    "repaired long after": [(60, False), (0, True)],
    "never repaired": [(0, False), (60, False)],
}
for symptom in ["no_heat", "no_water", "drain_backup", "damp_wall"]:
    for name, history in histories.items():
        small, large = (
            run(r for event in history for r in outage(build_tower(size), symptom, *event))[1]
            for size in (125, 500)
        )
        print(f"{symptom}, {name}: {small:.2f} s, then {large:.2f} s")
        if large > max_growth * small:
            too_slow.append(f"{symptom}, {name}")

assert not too_slow, too_slow
