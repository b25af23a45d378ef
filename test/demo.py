"""Stand-in libraries that speak README.md's API, for the scripts here and for trying the program.

python3 test/demo.py FOLDER writes a config and tokens there, and serves them for ten minutes.
"""
import datetime
import http.server
import json
import pathlib
import sys
import threading
import time
import urllib.parse


def day(offset):
    return (datetime.date.today() + datetime.timedelta(days=offset)).isoformat()


class Library:
    """Renews twice, for three weeks each time."""

    def __init__(self, name):
        self.name, self.loans, self.requests, self.stock = name, {}, {}, {}
        self.renewals, self.replies_to_lose, self.closed_dates = [], 0, []
        self.lock = threading.Lock()
        self.server = Server(("127.0.0.1", 0), Handler)
        self.server.library = self
        threading.Thread(target=self.server.serve_forever, daemon=True).start()

    def lend(self, copy, edition, due_in, used=0):
        self.loans[copy] = {"id": copy, "edition": edition, "due": day(due_in), "renewals_used": used}

    def answer(self, path, given):
        """Returns a status and a body, or None to hang up."""
        if path == "/account":
            return 200, {"loans": list(self.loans.values()), "requests": list(self.requests.values())}
        if path == "/stock":
            return 200, {"available": self.stock.get(given["edition"], 0)}
        if path == "/renewals" and self.loans[given["loan"]]["renewals_used"] < 2:
            loan = self.loans[given["loan"]]
            loan.update(due=day(21), renewals_used=loan["renewals_used"] + 1)
            self.renewals.append(loan["id"])
            self.replies_to_lose -= 1
            return (200, {}) if self.replies_to_lose < 0 else None
        if path == "/requests" and self.stock.get(given["edition"], 0) > 0:
            self.stock[given["edition"]] -= 1
            key = f"r{time.monotonic_ns()}"
            self.requests[key] = {"id": key, "edition": given["edition"], "collect_by": day(7)}
            return 201, {}
        if path == "/cancellations" and self.requests.pop(given["request"], None):
            return 200, {}
        return 409, {}


class Server(http.server.ThreadingHTTPServer):
    request_queue_size = 64


class Handler(http.server.BaseHTTPRequestHandler):
    def do_GET(self):
        path, _, query = self.path.partition("?")
        self.reply(path, dict(urllib.parse.parse_qsl(query)))

    def do_POST(self):
        self.reply(self.path, json.loads(self.rfile.read(int(self.headers["Content-Length"]))))

    def reply(self, path, given):
        library = self.server.library
        with library.lock:
            is_known = self.headers["Authorization"] == f"Bearer {library.name}-token"
            answer = library.answer(path, given) if is_known else (401, {})
            if answer is None:
                return
            body = json.dumps(answer[1]).encode()
        self.send_response(answer[0])
        self.send_header("Content-Length", str(len(body)))
        self.send_header("Connection", "close")
        self.end_headers()
        self.wfile.write(body)

    def log_message(self, *_):
        pass


def title(name, editions, group, copies, finishes_in):
    reading = {"name": group, "copies": copies, "starts": day(-30), "finishes": day(finishes_in)}
    return {"title": name, "editions": editions, "groups": [reading]}


def write_folder(folder, libraries, titles):
    tokens = pathlib.Path(folder, "tokens")
    tokens.mkdir(parents=True, exist_ok=True)
    for library in libraries:
        (tokens / library.name).write_text(f"{library.name}-token\n")
    rules = {"loan_days": 21, "renewal_days": 21, "max_renewals": 2, "settle_seconds": 1}
    listed = [
        {"name": each.name, "url": f"http://127.0.0.1:{each.server.server_port}",
         "closed_dates": each.closed_dates, **rules}
        for each in libraries
    ]
    config = json.dumps({"libraries": listed, "titles": titles}, indent=2)
    pathlib.Path(folder, "config.json").write_text(config)


def start_sample(folder):
    town, city = Library("Town"), Library("City")
    town.lend("T1", "holes-2000", due_in=1)
    town.lend("T2", "holes-2000", due_in=5, used=2)
    city.lend("C1", "matilda-2016", due_in=9)
    city.stock["holes-2015"] = 4
    write_folder(folder, [town, city], [
        title("Holes", ["holes-2000", "holes-2015"], "Otters", copies=2, finishes_in=20),
        title("Matilda", ["matilda-2016"], "Wrens", copies=1, finishes_in=-2),
    ])
    return town, city


if __name__ == "__main__":
    start_sample(sys.argv[1])
    time.sleep(600)
