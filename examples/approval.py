"""A stand-in approval service on port 8700, which stops after a minute.

It's slow to approve Ann, and declines Mallory.
"""
import json, threading, time
from http.server import BaseHTTPRequestHandler, ThreadingHTTPServer


class Handler(BaseHTTPRequestHandler):
    def do_POST(self):
        bidder = json.loads(self.rfile.read(int(self.headers["content-length"])))["bidder"]
        time.sleep(3 if bidder == "ann" else 0.2)
        body = json.dumps({"approved": bidder != "mallory"}).encode()
        self.send_response(200)
        self.send_header("content-length", str(len(body)))
        self.end_headers()
        self.wfile.write(body)

    def log_message(self, *_):
        pass


server = ThreadingHTTPServer(("127.0.0.1", 8700), Handler)
threading.Thread(target=server.serve_forever, daemon=True).start()
time.sleep(60)
