#!/usr/bin/env python3
# Runs the built program on a tower of 1,000 apartments whose heating keeps failing. Emergencies
# are waiting for the list, so it mustn't take long.
import datetime
import http.server
import json
import os
import random
import resource
import subprocess
import threading

max_cpu_seconds = 20

random.seed(1)
now = datetime.datetime.now(datetime.timezone.utc)
apartments = [f"{floor}-{column}" for column in range(25) for floor in range(40)]
replies = {
    "/buildings/tower/layout": {
        "apartments": [{"id": id, "floor": int(id.split("-")[0])} for id in apartments],
        "systems": [{"id": "loop", "kind": "heating_loop", "apartments": apartments}],
    },
}


class Services(http.server.BaseHTTPRequestHandler):
    def do_GET(self):
        body = json.dumps(replies[self.path.split("?")[0]]).encode()
        self.send_response(200)
        self.send_header("Content-Length", str(len(body)))
        self.end_headers()
        self.wfile.write(body)

    def log_message(self, *_):
        pass


server = http.server.ThreadingHTTPServer(("127.0.0.1", int(os.environ["PORT"])), Services)
threading.Thread(target=server.serve_forever, daemon=True).start()
url = f"http://127.0.0.1:{server.server_port}"


# Every apartment calls three times in two days.
def outage(symptom, days_ago, is_repaired):
    for apartment in apartments * 3:
        reported = now - datetime.timedelta(days=days_ago + random.uniform(0, 2))
        repaired = now - datetime.timedelta(days=days_ago)
        yield {
            "building": "tower", "apartment": apartment, "symptom": symptom, "urgency": "emergency",
            "reported_at": reported.isoformat(), "status": "repaired" if is_repaired else "open",
            "repaired_at": repaired.isoformat() if is_repaired else None,
        }


# Returns the list, and the CPU time that it took, which a busy machine affects less than the clock.
def run(records):
    replies["/requests"] = {"requests": [{"id": f"R{at}", **r} for at, r in enumerate(records)]}
    before = resource.getrusage(resource.RUSAGE_CHILDREN).ru_utime
    output = subprocess.run(
        [os.environ["PROGRAM"]], env={**os.environ, "REPAIRS_URL": url, "LAYOUTS_URL": url},
        check=True, stdout=subprocess.PIPE, text=True,
    ).stdout
    return output, resource.getrusage(resource.RUSAGE_CHILDREN).ru_utime - before


output, seconds = run(r for ago in (0, 10, 20, 30, 40) for r in outage("no_heat", ago, ago > 0))
print(f"The fifth outage took {seconds:.1f} s.")
assert "of 1000 apartments\n  Look for a heating failure in loop, before 0-0\n" in output
assert output.count("CAME BACK") == 3000
assert seconds < max_cpu_seconds
