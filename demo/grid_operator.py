"""A stand-in for the grid operator: python3 grid_operator.py PORT [SECONDS [UNANSWERED]]

It answers each version after two seconds, and rejects amounts over 500 MW. The partner BETA
forgets to declare anything until it's reminded. It stops by itself, by default after ten minutes.
It also takes alarms at /alarms, and prints a line for each of their failing duties and items.
It never answers a day's first UNANSWERED versions, which by default are none.
"""
import json
import sys
import time
from http.server import BaseHTTPRequestHandler, HTTPServer

newest = {}  # version number, by day
reminded = set()  # days
feed = []  # (when it's published, message)
unanswered = int(sys.argv[3]) if len(sys.argv) > 3 else 0


def publish(day, kind, **fields):
    message = {"id": len(feed) + 1, "day": day, "version": newest[day], "type": kind, **fields}
    feed.append((time.monotonic() + 2, message))


def judge(document):
    day = document["day"]
    newest[day] = document["version"]
    if newest[day] <= unanswered:
        return

    rejections, declared = [], []
    for series in document["series"]:
        partner = series["partner"]
        for interval, mw in enumerate(series["mw"], 1):
            if abs(mw) > 500:
                rejections.append({"partner": partner, "interval": interval, "reason": "over 500 MW"})
            elif mw and partner == "BETA" and day not in reminded:
                declared.append({"interval": interval, "mw": 0})

    if rejections:
        publish(day, "partly_rejected", rejections=rejections)
    else:
        publish(day, "accepted")
    if declared:
        publish(day, "mismatch", partner="BETA", declared=declared)


def show(alarm):
    for duty in alarm["failing"]:
        print(f"alarm {alarm['id']}: {duty} is failing", flush=True)
    for item in alarm["items"]:
        print(f"alarm {alarm['id']}: {item['partner']} {item['interval']} is {item['level']}", flush=True)


class Handler(BaseHTTPRequestHandler):
    def do_GET(self):
        if self.path.startswith("/messages?after="):
            unread = feed[int(self.path.split("=")[1]):]
            self.reply({"messages": [message for at, message in unread if at <= time.monotonic()]})
        else:
            self.reply({"version": newest.get(self.day(), 0)})

    def do_PUT(self):
        document = self.body()
        if document["version"] > newest.get(self.day(), 0):
            judge(document)
        self.reply({})

    def do_POST(self):
        if self.path == "/alarms":
            show(self.body())
        else:
            reminded.add(self.day())
            publish(self.day(), "mismatch", partner=self.body()["partner"], declared=[])
        self.reply({})

    def day(self):
        return self.path.split("/")[2]

    def body(self):
        return json.loads(self.rfile.read(int(self.headers["content-length"])))

    def reply(self, value):
        body = json.dumps(value).encode()
        self.send_response(200)
        self.send_header("content-type", "application/json")
        self.send_header("content-length", str(len(body)))
        self.end_headers()
        self.wfile.write(body)

    def log_message(self, *_):
        pass


class Server(HTTPServer):
    request_queue_size = 128
    timeout = 1


server = Server(("127.0.0.1", int(sys.argv[1])), Handler)
stop_at = time.monotonic() + (int(sys.argv[2]) if len(sys.argv) > 2 else 600)
while time.monotonic() < stop_at:
    server.handle_request()
