"""A small archive and engineering log to try calframes against: python3 observatory.py [PORT]

It serves both on the loopback address, and stops after ten minutes."""
import collections
import hashlib
import http.server
import json
import sys
import threading
import time
import urllib.parse

PAGE_SIZE = 200


class Observatory(http.server.ThreadingHTTPServer):
    def __init__(self, port):
        super().__init__(("127.0.0.1", port), Handler)
        self.frames, self.data, self.changes = {}, {}, []
        self.calls = collections.Counter()
        threading.Thread(target=self.serve_forever, daemon=True).start()

    def add(self, id, kind, start, end=None, quality="good", data=None, **settings):
        self.data[id] = data or f"pixels of {id}".encode()
        self.frames[id] = {
            "id": id, "instrument": "wfc", "kind": kind, "start": start, "end": end or start,
            "settings": {"binning": "1x1", **settings}, "quality": quality,
            "sha256": hashlib.sha256(self.data[id]).hexdigest(),
        }

    def search(self, query):
        settings = dict(pair.split("=", 1) for pair in query.get("setting", []))
        return [
            frame for frame in self.frames.values()
            if frame["kind"] == query["kind"][0]
            and frame["instrument"] == query["instrument"][0]
            and query["from"][0] <= frame["start"][:10] <= query["to"][0]
            and settings.items() <= frame["settings"].items()
        ]


class Handler(http.server.BaseHTTPRequestHandler):
    protocol_version = "HTTP/1.1"
    disable_nagle_algorithm = True

    def do_GET(self):
        address = urllib.parse.urlsplit(self.path)
        query = urllib.parse.parse_qs(address.query)
        self.server.calls[self.path] += 1
        match [urllib.parse.unquote(part) for part in address.path.split("/")[1:]]:
            case ["changes"]:
                self.reply_page("changes", self.server.changes, query)
            case ["frames"]:
                self.reply_page("frames", self.server.search(query), query)
            case ["frames", id] if id in self.server.frames:
                self.reply(json.dumps(self.server.frames[id]).encode())
            case ["frames", id, "data"] if id in self.server.data:
                self.reply(self.server.data[id])
            case _:
                self.reply(b"", 404)

    def reply_page(self, name, items, query):
        start = int(query.get("page", ["0"])[0])
        end = start + PAGE_SIZE
        page = {name: items[start:end], "next": str(end) if end < len(items) else None}
        self.reply(json.dumps(page).encode())

    def reply(self, body, status=200):
        self.send_response(status)
        self.send_header("Content-Length", str(len(body)))
        self.end_headers()
        self.wfile.write(body)

    def log_message(self, *_):
        pass


def add_sample_night(observatory):
    observatory.add("m31", "science", "2027-01-05T02:00:00Z", filter="r")
    observatory.add("m42", "science", "2027-01-05T04:00:00Z", filter="g")
    observatory.add("flat-r1", "flat", "2027-01-04T22:00:00Z", filter="r")
    observatory.add("flat-r2", "flat", "2027-01-04T22:05:00Z", filter="r", quality="saturated")
    observatory.add("flat-r3", "flat", "2027-01-07T22:00:00Z", filter="r")
    observatory.add("flat-g1", "flat", "2027-01-03T22:00:00Z", filter="g")
    observatory.add("flat-g2", "flat", "2027-01-04T22:10:00Z", filter="g")
    for number, day_and_time in enumerate(["04T21:00", "04T21:01", "07T21:00", "07T21:01"], 1):
        observatory.add(f"bias-{number}", "bias", f"2027-01-{day_and_time}:00Z")
    observatory.changes.append({
        "id": "E17", "summary": "window cleaned", "spoils": ["flat"],
        "start": "2027-01-04T14:00:00Z", "end": "2027-01-04T16:00:00Z",
    })


if __name__ == "__main__":
    add_sample_night(Observatory(int(sys.argv[1]) if len(sys.argv) > 1 else 8077))
    time.sleep(600)
