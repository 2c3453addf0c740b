#!/usr/bin/env python3
# Has 70 strangers add 250 of the largest quilts each to the built server, and then opens each of
# the quilter's screens. Only the built server shows the time and memory that this takes.
import concurrent.futures, datetime, http.client, json, os, re, subprocess, tempfile, time

ACCOUNTS, PORT = 70, int(os.environ["PORT"])
DUE = str(datetime.date.today() + datetime.timedelta(days=14))
JUNK = {"title": "🧵" * 80, "notes": "🧵" * 2000}


class Person:
    def __init__(self):
        self.connection, self.cookie = http.client.HTTPConnection("127.0.0.1", PORT, timeout=60), ""

    def post(self, path, **arguments):
        body = json.dumps(arguments, ensure_ascii=False).encode()
        headers = {"content-type": "application/json", "cookie": self.cookie}
        self.connection.request("POST", f"/_calls/{path}", body, headers)
        reply = self.connection.getresponse()
        cookies = [it.split(";")[0] for it in reply.headers.get_all("set-cookie", [])]
        self.cookie = "; ".join(cookies) or self.cookie
        return reply.status, reply.read()

    def call(self, path, **arguments):
        status, body = self.post(path, **arguments)
        assert status == 200, f"{path} got {status}: {body[:200]}"
        return json.loads(body)

    def add(self, **details):
        return self.call("quilts/add", details={"width": 60, "length": 80, **details}, wanted=DUE)

    # Loads part of a screen, which has to be quick and small. The time allows for a busy machine.
    def load(self, path, **arguments):
        start = time.monotonic()
        status, body = self.post(path, **arguments)
        seconds = time.monotonic() - start
        print(f"{path} {arguments}: {status}, {len(body):,} bytes, {seconds:.3f} s")
        assert status == 200 and len(body) < 1_000_000 and seconds < 3
        return json.loads(body)


def logged(pattern):
    for _ in range(3000):
        with open("server.log", errors="replace") as log:
            if found := re.search(pattern, log.read(), re.DOTALL):
                return found
        time.sleep(0.01)
    raise TimeoutError(f"the server didn't log {pattern}")


def joined(name):
    person, form = Person(), {"name": name, "email": f"{name}@example.com", "password": "a-password"}
    person.post("account/join", **form)
    code = logged(rf'to "{name}@example.com": "Your code to join".*? mail:   (\S+)\n')[1]
    person.call("account/join", code=code, **form)
    return person


def add_junk(number):
    stranger = joined(f"junk{number}")
    for _ in range(250):
        stranger.add(**JUNK)


def titles(page):
    return [quilt["details"]["title"] for quilt in page["rows"]]


def play():
    quilter, ann = Person(), joined("ann")
    quilter.call("account/sign_in", email="quilter@example.com", password="a-password")
    quilter.call("weeks/set_usual", change={"was": [0] * 7, "now": [4, 4, 4, 4, 4, 0, 0]})
    rings = ann.add(title="Rings")
    quilter.call("work/estimate", seen=quilter.call("quilts/one", id=rings)["quilt"], hours=8)
    ann.call("offers/accept", seen={"quilt_id": rings, "date": DUE})
    with concurrent.futures.ThreadPoolExecutor(8) as pool:
        list(pool.map(add_junk, range(ACCOUNTS)))
    joined("bo").add(title="Wedding star")

    quilter.connection.close()  # which may have been idle for too long
    assert [it["quilt"]["id"] for it in quilter.load("workroom/overview")["queue"]] == [rings]
    assert quilter.load("risks/endangered") == []
    assert quilter.load("weeks/list", page=0)["due_dates"] == [DUE]

    junk_count = ACCOUNTS * 250
    for pile in ["choosing_date", "ready", "unread"]:
        assert quilter.load("workroom/waiting", pile=pile, page=1)["total"] == 0
    last = quilter.load("workroom/waiting", pile="to_estimate", page=junk_count // 10 + 1)
    assert last["total"] == junk_count + 1 and titles(last) == ["Wedding star"]
    assert titles(quilter.load("workroom/all_quilts", query={}))[0] == "Wedding star"
    found = quilter.load("workroom/all_quilts", query={"search": "Wedding star"})
    assert titles(found) == ["Wedding star"]
    for sort in ["title", "-customer,title", "status", "wanted", "due"]:
        query = {"sort": sort, "page": junk_count // 25}
        assert quilter.load("workroom/all_quilts", query=query)["total"] == junk_count + 2
    assert quilter.load("people/list", query={})["total"] == ACCOUNTS + 3

    strangers = quilter.call("people/list", query={"search": "junk", "page_size": 1000})["rows"]
    for stranger in strangers:
        quilter.call("people/set_disabled", id=stranger["id"], is_disabled=True)
    assert titles(quilter.load("workroom/waiting", pile="to_estimate", page=1)) == ["Wedding star"]
    assert quilter.load("workroom/all_quilts", query={})["total"] == junk_count + 2
    quilter.call("people/set_disabled", id=strangers[0]["id"], is_disabled=False)
    assert quilter.load("workroom/waiting", pile="to_estimate", page=1)["total"] == 251


settings = {
    "ADMIN_EMAIL": "quilter@example.com",
    "ADMIN_PASSWORD": "a-password",
    "DATA": "data",
    "SMTP": "log",
}

program = os.path.abspath(os.environ["PROGRAM"])
with tempfile.TemporaryDirectory() as folder:
    os.chdir(folder)
    with open("server.log", "w") as log:
        server = subprocess.Popen(program, env=os.environ | settings, stdout=log, stderr=log)
    try:
        logged("listening on")
        play()
    finally:
        server.terminate()
        server.wait()
