"""A stand-in for the translators' portal: python3 portal.py PORT

It answers each order at once, with the source text after the language's name. Its first attempt
forgets the placeholders, so that lines get sent back. It keeps nothing on disk, and stops after
ten minutes.
"""
import json
import re
import signal
import sys
from http.server import BaseHTTPRequestHandler, ThreadingHTTPServer

orders = {}


class Order:
    def __init__(self, document):
        self.translations = {
            line["item"]: f"[{document['language']}] {line['source']['text']}"
            for conversation in document["conversations"]
            for line in conversation["lines"]
            if "item" in line
        }
        self.deliveries = [
            {"item": item, "attempt": 1, "text": re.sub(r"\{.*?\}", "", text)}
            for item, text in self.translations.items()
        ]

    def mend(self, rejection):
        item, attempt = rejection["item"], rejection["attempt"] + 1
        self.deliveries.append({"item": item, "attempt": attempt, "text": self.translations[item]})


class Portal(BaseHTTPRequestHandler):
    def do_PUT(self):
        document = self.read_body()
        if "/reminders/" not in self.path and self.path not in orders:
            orders[self.path] = Order(document)
            sys.stdout.write(f"billed {document['words']} words for {document['language']}\n")
            sys.stdout.flush()
        self.reply(200, {})

    def do_GET(self):
        if self.path not in orders:
            return self.reply(404, {})
        self.reply(200, {"deliveries": orders[self.path].deliveries})

    def do_POST(self):
        for rejection in self.read_body()["rejections"]:
            orders[self.path.removesuffix("/rejections")].mend(rejection)
        self.reply(200, {})

    def read_body(self):
        return json.loads(self.rfile.read(int(self.headers["content-length"])))

    def reply(self, status, value):
        body = json.dumps(value).encode()
        self.send_response(status)
        self.send_header("content-type", "application/json")
        self.send_header("content-length", str(len(body)))
        self.end_headers()
        self.wfile.write(body)

    def log_message(self, *_):
        pass


signal.alarm(600)
ThreadingHTTPServer(("127.0.0.1", int(sys.argv[1])), Portal).serve_forever()
