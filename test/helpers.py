"""What the scripts that drive the built program share."""
import contextlib
import json
import os
import subprocess
import time
import urllib.error
import urllib.request

TOKEN = "the admin's token for scripts"
SPEAKERS, EPISODES, CAPTIONS = 2_000, 40, 5_000
PORT = int(os.environ["PORT"])
PSQL = ["psql", "-qAt", "-v", "ON_ERROR_STOP=1", os.environ["DATABASE_URL"]]


def call(method, path, body=None, port=PORT):
    data = None if body is None else json.dumps(body).encode()
    headers = {"authorization": f"Bearer {TOKEN}", "content-type": "application/json"}
    request = urllib.request.Request(f"http://127.0.0.1:{port}{path}", data, headers, method=method)
    try:
        return json.load(urllib.request.urlopen(request, timeout=120))
    except urllib.error.HTTPError as refusal:
        raise AssertionError(f"{method} {path}: {refusal.status} {refusal.read()}") from None


def wait_until_up(port):
    for _ in range(300):
        try:
            return call("GET", "/series", port=port)
        except OSError:
            time.sleep(0.1)
    raise TimeoutError("the server didn't start")


@contextlib.contextmanager
def running_server(port=PORT):
    server = subprocess.Popen([os.environ["PROGRAM"]], env={**os.environ, "ADMIN_TOKEN": TOKEN, "PORT": str(port)})
    try:
        wait_until_up(port)
        yield server
    finally:
        server.kill()
        server.wait()


def insert(table, rows, then):
    """Stores rows directly, since thousands of requests would take minutes."""
    lines = "".join("\t".join(map(str, row)) + "\n" for row in rows)
    subprocess.run(PSQL, input=f"copy {table} from stdin;\n{lines}\\.\n{then}", encoding="utf-8", check=True)


def insert_full_series(series, caption_at):
    """`caption_at` gives the scene, the speaker and the words of each caption, counting from 0."""
    insert("caption (series_id, id, episode, start_ms, end_ms, scene, speaker, text)",
           [(series, at + 1, 1 + at // CAPTIONS, 0, 900, *caption_at(at)) for at in range(EPISODES * CAPTIONS)],
           f"update series set next_caption = {EPISODES * CAPTIONS + 1} where id = {series}")
