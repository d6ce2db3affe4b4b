#!/usr/bin/env python3
# Runs the built program over a real socket, on a large landlord's winter: 1,000 blocks and one
# tower of 1,000 apartments on a single heating loop, with about 45,000 requests. It
# runs without inspections' results, and then with them.
import collections
import datetime
import http.server
import json
import os
import random
import re
import subprocess
import threading
import time
import urllib.parse

random.seed(1)
now = datetime.datetime.now(datetime.timezone.utc)
symptoms = "damp_ceiling damp_wall leaking_pipe drain_backup no_water low_pressure no_heat lock".split()
urgencies = ["routine", "urgent", "emergency"]
layouts, records = {}, []


def add_building(name, floors, columns):
    stacks = [[f"{floor}-{column}" for floor in range(floors)] for column in range(columns)]
    systems = [
        {"id": "roof", "kind": "roof", "apartments": [stack[-1] for stack in stacks]},
        {"id": "loop", "kind": "heating_loop", "apartments": sum(stacks, [])},
    ]
    for column, stack in enumerate(stacks):
        systems.append({"id": f"riser-{column}", "kind": "water_pipe", "apartments": stack})
        systems.append({"id": f"stack-{column}", "kind": "drain", "apartments": stack})
    apartments = [{"id": id, "floor": floor} for stack in stacks for floor, id in enumerate(stack)]
    layouts[name] = {"apartments": apartments, "systems": systems}
    return sum(stacks, [])


def add_request(building, apartment, symptom, days_ago, is_repaired=False):
    reported = now - datetime.timedelta(days=days_ago)
    records.append({
        "id": f"R{len(records)}", "building": building, "apartment": apartment, "symptom": symptom,
        "urgency": random.choice(urgencies), "reported_at": reported.isoformat(),
        "status": "repaired" if is_repaired else "open",
        "repaired_at": (reported + datetime.timedelta(days=1)).isoformat() if is_repaired else None,
    })
    return records[-1]["id"]


def add_noise(building, apartments, count):
    for _ in range(count):
        add_request(building, random.choice(apartments), random.choice(symptoms),
                    random.uniform(1, 89), random.random() < 0.5)


# Each block has a leak on floor 4 of its first column, where nothing else has been reported.
planted = []
for number in range(1000):
    block = f"block {number}"
    add_noise(block, add_building(block, 6, 6)[6:], 37)
    planted.append({add_request(block, f"{floor}-0", "damp_ceiling", floor * 5) for floor in (0, 1, 3)})

tower = add_building("tower", 40, 25)
add_noise("tower", tower, 4000)
outage = {add_request("tower", apartment, "no_heat", random.random()) for apartment in tower}


# Each block's leak was looked for on floor 4, and found on floor 5. The tower's loop was clear.
def results_for(building):
    checked = {"checked_at": now.isoformat(), "outcome": "clear"}
    if building == "tower":
        return [{**checked, "id": "V1", "system": "loop", "failure": "heating"}]
    leak = {**checked, "system": "riser-0", "failure": "leak"}
    return [{**leak, "id": "V1", "apartment": "4-0"},
            {**leak, "id": "V2", "apartment": "5-0", "outcome": "found"}]


class Services(http.server.BaseHTTPRequestHandler):
    def do_GET(self):
        url = urllib.parse.urlparse(self.path)
        if url.path == "/requests":
            start = int(urllib.parse.parse_qs(url.query).get("page", [0])[0])
            end = start + 500
            value = {"requests": records[start:end], "next": str(end) if end < len(records) else None}
        elif url.path.endswith("/results"):
            value = {"results": results_for(urllib.parse.unquote(url.path.split("/")[2]))}
        else:
            value = layouts[urllib.parse.unquote(url.path.split("/")[2])]
        body = json.dumps(value).encode()
        self.send_response(200)
        # Some servers give no length, and just close the connection.
        if "%207/" not in url.path:
            self.send_header("Content-Length", str(len(body)))
        self.end_headers()
        self.wfile.write(body)

    def log_message(self, *_):
        pass


http.server.ThreadingHTTPServer.request_queue_size = 64
server = http.server.ThreadingHTTPServer(("127.0.0.1", int(os.environ["PORT"])), Services)
threading.Thread(target=server.serve_forever, daemon=True).start()

url = f"http://127.0.0.1:{server.server_port}"


# Checks the whole list, and returns the visit of each open request.
def run(*options):
    started = time.monotonic()
    output = subprocess.run(
        [os.environ["PROGRAM"], *options],
        env={**os.environ, "REPAIRS_URL": url, "LAYOUTS_URL": url},
        check=True, stdout=subprocess.PIPE, text=True,
    ).stdout
    summary, *visits = output.split("\n\n")
    print(f"{summary} {len(records)} records took {time.monotonic() - started:.1f} s.")
    assert not re.search(r"\d{4}", summary), summary

    by_id = {record["id"]: record for record in records}
    times_listed, visit_of, levels = collections.Counter(), {}, []
    for visit in visits:
        listed = [by_id[id] for id in re.findall(r"^  - (R\d+):", visit, re.MULTILINE)]
        still_open = [record for record in listed if record["status"] == "open"]
        times_listed.update(record["id"] for record in still_open)
        visit_of.update((record["id"], visit) for record in still_open)
        levels.append(urgencies.index(visit.split(":")[0].lower()))
        assert levels[-1] == max(urgencies.index(record["urgency"]) for record in still_open), visit
        assert len({record["building"] for record in listed}) == 1, visit
        witnesses = len({record["apartment"] for record in listed})
        if "known fault" in visit:
            assert f"known fault, {witnesses:,} apartment" in visit and listed == still_open, visit
        else:
            assert ("single visit" if witnesses == 1 else f"of {witnesses:,} apartments") in visit, visit

    assert times_listed == collections.Counter(r["id"] for r in records if r["status"] == "open")
    assert levels == sorted(levels, reverse=True)
    return visit_of


visit_of = run()
for leak in planted:
    [visit] = {visit_of[id] for id in leak}
    assert "Look for a leak in riser-0, at 4-0, then 5-0\n" in visit, visit
[visit] = {visit_of[id] for id in outage}
assert "of 1,000 apartments\n  Look for a heating failure in loop, before 0-0\n" in visit, visit

visit_of = run("--results")
for leak in planted:
    [visit] = {visit_of[id] for id in leak}
    assert "3 apartments\n  Mend a leak in riser-0, at 5-0" in visit and "4-0 (V1)" in visit, visit
assert all("single visit\n  Clear on" in visit_of[id] for id in outage)
