"""What the scripts that drive the built program share."""
import contextlib
import json
import os
import subprocess
import time
import urllib.error
import urllib.request

TOKEN = "the admin's token for scripts"
PORT = int(os.environ["PORT"])
PSQL = ["psql", "-qAt", "-v", "ON_ERROR_STOP=1", os.environ["DATABASE_URL"]]

# A full series has this many speakers, and this many episodes of this many captions each.
SPEAKERS, EPISODES, CAPTIONS = 2_000, 40, 5_000
COLORS = ["white", "yellow", "cyan", "green", "magenta", "red", "blue"]


class Refused(Exception):
    """A reply that isn't a success."""

    def __init__(self, request, status, text):
        super().__init__(f"{request}: {status} {text[:300]}")
        self.status, self.text = status, text


def call(method, path, body=None, port=PORT, status=None):
    """Returns the reply's JSON, or else its text. If `status` is given, no other success will do."""
    data = None if body is None else json.dumps(body, ensure_ascii=False).encode()
    headers = {"authorization": f"Bearer {TOKEN}", "content-type": "application/json"}
    request = urllib.request.Request(f"http://127.0.0.1:{port}{path}", data, headers, method=method)
    try:
        reply = urllib.request.urlopen(request, timeout=120)
    except urllib.error.HTTPError as refusal:
        raise Refused(f"{method} {path}", refusal.status, refusal.read().decode()) from None
    assert status in [None, reply.status], (method, path, reply.status)
    text = reply.read().decode()
    return json.loads(text) if "json" in reply.headers.get("content-type", "") else text


@contextlib.contextmanager
def refused(code):
    """The block has to end with a 409 that has this code."""
    try:
        yield
    except Refused as refusal:
        if refusal.status != 409 or json.loads(refusal.text)["code"] != code:
            raise
    else:
        raise AssertionError(f"it wasn't refused with {code}")


def wait_until_up(port):
    for _ in range(300):
        try:
            return call("GET", "/healthz", port=port, status=200)
        except OSError:
            time.sleep(0.1)
    raise TimeoutError("the server didn't start")


@contextlib.contextmanager
def running_server(port=PORT):
    server = subprocess.Popen([os.environ["PROGRAM"]], env={**os.environ, "ADMIN_TOKEN": TOKEN, "PORT": str(port)})
    try:
        wait_until_up(port)
        yield server
    finally:
        server.kill()
        server.wait()


def psql(statements):
    """Returns what they print."""
    return subprocess.check_output(PSQL, input=statements, encoding="utf-8")


@contextlib.contextmanager
def transaction(statement):
    """Runs a statement that prints nothing in psql, and keeps its locks until the block ends."""
    with subprocess.Popen(PSQL, stdin=subprocess.PIPE, stdout=subprocess.PIPE, text=True) as session:
        print(f"begin; {statement}; select 'locked';", file=session.stdin, flush=True)
        assert session.stdout.readline() == "locked\n"
        yield session


def insert(table, rows, then):
    """Stores rows directly, since thousands of requests would take minutes."""
    lines = "".join("\t".join(map(str, row)) + "\n" for row in rows)
    psql(f"copy {table} from stdin;\n{lines}\\.\n{then}")


def insert_full_series(series, caption_at):
    """`caption_at` gives the scene, the speaker and the words of each caption, counting from 0."""
    insert("caption (series_id, id, episode, start_ms, end_ms, scene, speaker, text)",
           [(series, at + 1, 1 + at // CAPTIONS, 0, 900, *caption_at(at)) for at in range(EPISODES * CAPTIONS)],
           f"update series set next_caption = {EPISODES * CAPTIONS + 1} where id = {series}")


def add_series(palette):
    return call("POST", "/series", {"title": "Harbor", "palette": palette}, status=201)["id"]


# Each of their characters takes four bytes.
LONG_NAMES = {id: chr(0x20000 + id) * 60 for id in [1, 2, 3]}


def add_series_of_long_names():
    """It's full, and all white. Each scene has 49 captions of speaker 2's and one of speaker 3's."""
    series = add_series(["white"])
    for id, name in LONG_NAMES.items():
        call("POST", f"/series/{series}/speakers", {"alias": f"Voice {id}", "name": name})
    insert_full_series(series, lambda at: (1 + at % CAPTIONS // 50, 3 if at % 50 == 49 else 2, "Hi."))
    return series


def propose(series, change):
    """Returns the proposal's path."""
    proposals = f"/series/{series}/proposals"
    return f"{proposals}/{call('POST', proposals, change)['id']}"
