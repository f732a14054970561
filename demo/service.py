"""A stand-in for the translation service, to try the command with. It keeps nothing on disk.

    python3 demo/service.py PORT

Besides the API in README.md, it lets you play a translator, who approves a translation of a phrase's
present English:

    curl localhost:PORT/translations -d '{"key": "send.done", "language": "ha", "text": "An gama"}'
"""
import json
import sys
from http.server import BaseHTTPRequestHandler, HTTPServer


class Service(HTTPServer):
    """Handles one request at a time, so each change is atomic."""

    def __init__(self, port):
        super().__init__(("127.0.0.1", port), Handler)
        self.catalog = {"revision": 0, "phrases": {}, "versions": {}, "links": []}

    def apply(self, changes):
        if changes["revision"] != self.catalog["revision"]:
            return 409
        self.catalog["revision"] += 1
        for key, change in changes["phrases"].items():
            phrase = self.catalog["phrases"].setdefault(key, {"translations": []})
            phrase.update(english=change["english"], status=change["status"])
            phrase["translations"] += change["new_translations"]
        self.catalog["versions"].update(changes["add_versions"])
        for name in changes["drop_versions"]:
            del self.catalog["versions"][name]
        if "links" in changes:
            self.catalog["links"] = changes["links"]
        return 200

    def translate(self, key, language, text):
        phrase = self.catalog["phrases"].get(key)
        if phrase is None:
            return 404
        self.catalog["revision"] += 1
        phrase["translations"].append({
            "language": language,
            "english": phrase["english"],
            "text": text,
            "approved": True,
            "revision": self.catalog["revision"],
        })
        return 200


class Handler(BaseHTTPRequestHandler):
    def do_GET(self):
        if self.path == "/catalog":
            self.reply(200, json.dumps(self.server.catalog).encode())
        else:
            self.reply(404)

    def do_POST(self):
        body = json.loads(self.rfile.read(int(self.headers["content-length"])))
        if self.path == "/changes":
            self.reply(self.server.apply(body))
        elif self.path == "/translations":
            self.reply(self.server.translate(**body))
        else:
            self.reply(404)

    def reply(self, status, body=b""):
        self.send_response(status)
        self.send_header("content-type", "application/json")
        self.send_header("content-length", str(len(body)))
        self.end_headers()
        self.wfile.write(body)

    def log_message(self, *_):
        pass


if __name__ == "__main__":
    Service(int(sys.argv[1])).serve_forever()
