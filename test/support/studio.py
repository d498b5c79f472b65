"""Starts the built server, and calls it as the manager. Scripts are given PROGRAM and PORT."""
import http.client
import io
import json
import os
import subprocess
import tarfile

LOGIN = {"name": "boss", "password": "a long password"}


class Studio:
    def __enter__(self):
        self.token = None
        self.start()
        self.token = self.call("POST", "/login", LOGIN)["token"]
        return self

    def __exit__(self, *_):
        self.server.terminate()
        assert self.server.wait(30) == 0

    def start(self):
        settings = {"MANAGER_NAME": LOGIN["name"], "MANAGER_PASSWORD": LOGIN["password"]}
        self.server = subprocess.Popen(
            [os.environ["PROGRAM"]],
            env=os.environ | settings,
            stdout=subprocess.PIPE,
            stderr=open("server.log", "a"),
        )
        assert self.server.stdout.readline(), "the server didn't start"
        self.connection = self.connect()

    def crash_and_restart(self):
        self.server.kill()
        self.server.wait()
        self.start()

    def stop_and_restart(self):
        self.server.terminate()
        assert self.server.wait(30) == 0
        self.start()

    def connect(self):
        return http.client.HTTPConnection("127.0.0.1", int(os.environ["PORT"]), timeout=120)

    def open(self, method, path, body=None, connection=None):
        headers = {"authorization": f"Bearer {self.token}"} if self.token else {}
        if isinstance(body, dict):
            body, headers["content-type"] = json.dumps(body), "application/json"
        connection = connection or self.connection
        connection.request(method, path, body, headers)
        return connection.getresponse()

    def call(self, method, path, body=None, status=None):
        response = self.open(method, path, body)
        content = response.read()
        as_expected = response.status == status if status else response.status < 300
        assert as_expected, (method, path, response.status, content)
        is_json = response.getheader("content-type", "").startswith("application/json")
        return json.loads(content) if is_json else content

    def new_song(self, **sample_format):
        """Returns the paths of a new riddim and of a song on it."""
        riddim = self.call("POST", "/riddims", {"name": "Stalag", "format": sample_format})
        backing = f"/riddims/{riddim['id']}"
        return backing, "/songs/" + self.call("POST", f"{backing}/songs", {"name": "Bam Bam"})["id"]

    def record(self, backing, start, samples):
        return self.call("POST", f"{backing}/recordings?name=raw&from={start}", samples)["id"]

    def choose(self, layer, track, recording, **options):
        body = {"track": track, "recording": recording} | options
        return self.call("POST", f"{layer}/takes", body)["id"]

    def deliver(self, song):
        return "/deliveries/" + self.call("POST", f"{song}/deliveries", {"name": "Master"}, 201)["id"]

    def unpack(self, delivery):
        """The files in a delivery's bundle, in order, as Python's own tar reader finds them."""
        archive = tarfile.open(fileobj=io.BytesIO(self.call("GET", f"{delivery}/bundle")), mode="r:")
        return {file.name: archive.extractfile(file).read() for file in archive}
