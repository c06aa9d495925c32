#!/usr/bin/env python3
"""Stands in for a website and any number of ordering services, each under a path of its own.

Run by itself, it serves example/places.json on this machine for ten minutes.
"""
import collections
import http.server
import json
import threading
import time


class Handler(http.server.BaseHTTPRequestHandler):
    protocol_version = "HTTP/1.1"
    disable_nagle_algorithm = True

    def handle_call(self):
        body = self.rfile.read(int(self.headers.get("Content-Length", 0)))
        place, *route = self.path.partition("?")[0].strip("/").split("/")
        with self.server.lock:
            status, reply = self.server.respond(place, [self.command, *route], body)
        if not isinstance(reply, bytes):
            reply = json.dumps(reply).encode()
        self.send_response(status)
        self.send_header("Content-Length", str(len(reply)))
        self.end_headers()
        self.wfile.write(reply)

    do_GET = do_PUT = do_POST = do_DELETE = handle_call

    def log_message(self, *_):
        pass


class Services(http.server.ThreadingHTTPServer):
    request_queue_size = 128

    def __init__(self, port, review_seconds):
        super().__init__(("127.0.0.1", port), Handler)
        self.review_seconds = review_seconds
        self.lock = threading.Lock()
        self.entries = collections.defaultdict(dict)
        self.page = None
        threading.Thread(target=self.serve_forever, daemon=True).start()

    def respond(self, place, route, body):
        entries = self.entries[place]
        match route:
            case ["GET", "menu.html"]:
                return (200, self.page) if self.page else (404, {})
            case ["PUT", "menu.html"]:
                self.page = body
                return 200, {}
            case ["GET", "listings"]:
                for entry in entries.values():
                    if "in_review" in entry and time.time() >= entry["review_ends"]:
                        entry["on_sale"] = entry.pop("in_review")
                return 200, {"listings": list(entries.values())}
            case ["PUT", "listings", id]:
                entry = entries.setdefault(id, {"id": id})
                entry.update(in_review=json.loads(body), review_ends=time.time() + self.review_seconds)
                return 202, {}
            case ["PUT", "listings", id, "pause"]:
                entry = entries.setdefault(id, {"id": id})
                entry["paused"] = json.loads(body)
                if not entry["paused"]["listing"] and not entry["paused"]["options"]:
                    del entry["paused"]
                return 200, {}
            case ["DELETE", "listings", id]:
                return (200 if entries.pop(id, None) else 404), {}
            case ["POST", "quotes"]:
                order = json.loads(body)
                entry = entries.get(order["listing"], {})
                if is_paused(entry.get("paused"), order["picks"]):
                    return 422, {}
                return quote(entry["on_sale"], order["picks"]) if "on_sale" in entry else (404, {})
        return 404, {}


def is_paused(pause, picks):
    return pause is not None and (pause["listing"] or any(name in picks for name in pause["options"]))


def quote(listing, picks):
    found = []
    for choice in listing["choices"]:
        picked = [option for option in choice["options"] if option["name"] in picks]
        if not choice["min"] <= len(picked) <= choice["max"]:
            return 422, {}
        found += picked
    if len(found) != len(picks):
        return 422, {}
    return 200, {"total": listing["price"] + sum(option["price"] for option in found)}


if __name__ == "__main__":
    Services(8700, review_seconds=3)
    time.sleep(600)
