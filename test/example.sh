#!/bin/sh
# Runs the README's examples on the built program, and reads the result after a restart.
set -e
export ADMIN_TOKEN=a-token-for-the-example

start() {
  "$PROGRAM" 2>>server.log &
  server=$!
  curl -sf --retry 30 --retry-delay 1 --retry-all-errors "$URL/healthz" >/dev/null
}

api() {
  path=$1; shift
  curl -sS --fail-with-body "$URL$path" -H "Authorization: Bearer $ADMIN_TOKEN" "$@"
}

trap 'kill $server; wait' EXIT
start

api /series --json '{"title": "Harbor"}'
api /series/1/speakers --json '{"alias": "Woman", "name": "Ann", "revealed_at": {"episode": 3, "at_ms": 60000}}'
api /series/1/speakers --json '{"alias": "Detective", "name": "Bo"}'
api /series/1/speakers --json '{"alias": "Voice on phone"}'
api /series/1/episodes/1 -X PUT --json '{"captions": [
  {"scene": 1, "start_ms": 0, "end_ms": 900, "speaker": 1, "text": "Nobody saw me."},
  {"scene": 2, "start_ms": 5000, "end_ms": 5900, "speaker": 2, "text": "Footprints."}]}'
api /series/1/episodes/2 -X PUT --json '{"captions": [
  {"scene": 1, "start_ms": 0, "end_ms": 900, "speaker": 3, "text": "Stop looking."},
  {"scene": 1, "start_ms": 1000, "end_ms": 1900, "speaker": 2, "text": "Who is this?"},
  {"scene": 1, "start_ms": 2000, "end_ms": 2900, "speaker": 3, "text": "A friend."}]}'

api /series/1/proposals --json '{"type": "merge", "from": 3, "into": 1}'
api /series/1/proposals/1/preview | grep -F '"total_captions":4,'
api /series/1/proposals/1/accept --json '{"revision": 5}' |
  grep -F '"recolored":[{"speaker":2,"from":"white","to":"yellow"}]'
api /series/1/episodes/2/captions.vtt | grep -F '<c.yellow>Who is this?</c>'
api /series/1/speakers/1 -X PATCH --json '{"pinned_color": "white"}'
api /series/1/speakers/2 -X PATCH --json '{"pinned_color": "white"}'

api /series --json '{"title": "Masquerade"}'
api /series/2/speakers --json '{"alias": "Ann"}'
api /series/2/speakers --json '{"alias": "Masked voice", "revealed_at": {"episode": 5, "at_ms": 2000}}'
api /series/2/episodes/1 -X PUT --json '{"captions": [
  {"scene": 1, "start_ms": 0, "end_ms": 900, "speaker": 1, "text": "Good morning."}]}'
api /series/2/episodes/5 -X PUT --json '{"captions": [
  {"scene": 1, "start_ms": 0, "end_ms": 900, "speaker": 2, "text": "Guess who."},
  {"scene": 1, "start_ms": 2000, "end_ms": 2900, "speaker": 2, "text": "It was me."}]}'

api /series/2/proposals --json '{"type": "disguise", "from": 2, "into": 1}'
api /series/2/proposals/2/accept --json '{"revision": 4}'

kill -9 $server
wait
start

api /series/1/episodes/2/captions.vtt >episode.vtt
diff - episode.vtt <<'END'
WEBVTT

00:00:00.000 --> 00:00:00.900
<c.white>Woman: Stop looking.</c>

00:00:01.000 --> 00:00:01.900
<c.white>Bo: Who is this?</c>

00:00:02.000 --> 00:00:02.900
<c.white>Woman: A friend.</c>
END

api /series/2/episodes/5/captions.vtt >episode.vtt
diff - episode.vtt <<'END'
WEBVTT

00:00:00.000 --> 00:00:00.900
<c.yellow>Guess who.</c>

00:00:02.000 --> 00:00:02.900
<c.white>It was me.</c>
END

api /series/2 -X PATCH --json '{"palette": ["white", "cyan", "magenta"]}' |
  grep -F '{"revision":6,"recolored":[{"speaker":2,"from":"yellow","to":"cyan"}]}'
