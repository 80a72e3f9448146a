"""Starts the built server, calls it, and writes large stock lists, for the scripts in this folder."""
import json
import os
import subprocess
import time
import urllib.error
import urllib.request

MAX_LINES = 20_000
TOKEN = "token-of-the-merchandiser"
VOCABULARY = {
    "houses": [{"name": f"Maison {n}"} for n in range(2_000)],
    "concentrations": [{"name": "EDP", "form": "spray"}],
    "units": [{"name": "ml", "ml": 1}, {"name": "tola", "ml": 12, "form": "oil"}],
}


def start():
    tokens = {"BUYER_TOKENS": "badr:token-of-the-buyer", "MERCHANDISER_TOKENS": f"mona:{TOKEN}"}
    server = subprocess.Popen([os.environ["PROGRAM"]], env=os.environ | tokens, stdout=subprocess.PIPE)
    assert server.stdout.readline(), "the server didn't start"
    return server


def call(method, path, body=None, status=200):
    data = None if body is None else json.dumps(body, ensure_ascii=False).encode()
    headers = {"Authorization": f"Bearer {TOKEN}", "Content-Type": "application/json"}
    request = urllib.request.Request(os.environ["URL"] + path, data, headers, method=method)
    began = time.monotonic()
    try:
        response = urllib.request.build_opener(urllib.request.ProxyHandler({})).open(request)
    except urllib.error.HTTPError as refusal:
        response = refusal
    text = response.read()
    if body is not None:
        print(f"{method} {path}: {time.monotonic() - began:.2f} s", flush=True)
    assert response.status == status, (method, path, response.status, text[:300])
    return json.loads(text)


def all_pages(path, field):
    items, cursor = [], ""
    while cursor is not None:
        page = call("GET", f"{path}?limit=1000&from={cursor}")
        items += page[field]
        cursor = page["next"]
    return items


def code(n):
    return f"{n:064}"


def upload(describe, count=MAX_LINES, status=200, vocabulary=VOCABULARY):
    lines = [{"code": code(n), "description": describe(n)} for n in range(count)]
    return call("PUT", "/stock", {"vocabulary": vocabulary, "lines": lines}, status)


def typical(n):
    endings = ["EDP 100ml", "EDP 50ml", "EDP 100ml tester", "1/4 tola", "set EDP 50ml + oil 3ml"]
    return f"Maison {n // 10} Mukhallat {n // 5} Gold {endings[n % 5]}"
