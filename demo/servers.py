"""Runs a command with INDEX_URL and NOTICES_URL set to a small, made-up library.

    python3 demo/servers.py tmp/main demo/references.txt
"""
import http.server
import json
import os
import pathlib
import re
import subprocess
import sys
import threading
import urllib.parse

LIBRARY = json.loads((pathlib.Path(__file__).parent / "library.json").read_text("utf-8"))


def words(text):
    return set(re.findall(r"\w+", text.lower()))


FILTERS = {
    "doi": lambda work, value: work["doi"].lower() == value,
    "author": lambda work, value: any(author["family"] == value for author in work["authors"]),
    "year": lambda work, value: str(work.get("year")) == value,
    "volume": lambda work, value: work.get("volume") == value,
    "page": lambda work, value: work.get("pages", "").split("-")[0] == value,
    "title": lambda work, value: words(value) <= words(work["title"]),
    "text": lambda work, value: words(value) & words(work["title"]),
}


class Handler(http.server.BaseHTTPRequestHandler):
    protocol_version = "HTTP/1.1"
    disable_nagle_algorithm = True

    def do_GET(self):
        url = urllib.parse.urlsplit(self.path)
        query = dict(urllib.parse.parse_qsl(url.query))
        if url.path == "/links":
            links = self.server.library["links"]
            reply = {"links": [link for link in links if query["doi"] in (link["doi"], link["about"])]}
        else:
            works = self.server.library["works"]
            for name, fits in FILTERS.items():
                if name in query:
                    works = [work for work in works if fits(work, query[name])]
            reply = {"works": works[: int(query["rows"])]}

        body = json.dumps(reply).encode()
        self.send_response(200)
        self.send_header("Content-Length", str(len(body)))
        self.end_headers()
        self.wfile.write(body)

    def log_message(self, *_):
        pass


def run(command, library=LIBRARY, **options):
    with http.server.ThreadingHTTPServer(("127.0.0.1", 0), Handler) as server:
        server.library = library
        threading.Thread(target=server.serve_forever, daemon=True).start()
        url = f"http://127.0.0.1:{server.server_port}"
        try:
            return subprocess.run(command, env={**os.environ, "INDEX_URL": url, "NOTICES_URL": url}, **options)
        finally:
            server.shutdown()


if __name__ == "__main__":
    sys.exit(run(sys.argv[1:]).returncode)
