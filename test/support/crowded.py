"""A studio with little memory, whose backing has many takes."""
import json
import os
import shutil

from studio import LOGIN, Studio


class Crowded(Studio):
    def __init__(self, memory, tracks, takes):
        self.shape = (tracks, takes)
        os.environ["STET_MEMORY"] = memory
        shutil.rmtree("data", ignore_errors=True)

    def __enter__(self):
        super().__enter__()
        self.backing, self.song = self.new_song(sample_rate=48_000, encoding="s16le")
        self.recording = self.record(self.backing, 0, b"aa" * 10_002)
        self.deliveries = []
        tracks, takes = self.shape
        for track in range(tracks):
            for i in range(takes):
                self.choose(self.backing, f"t{track}", self.recording, **{"from": 2 * i + 1, "to": 2 * i + 2})
        return self

    def add(self, path, body):
        """Returns the new id, or None if there's no room."""
        response = self.open("POST", path, body)
        content = response.read()
        assert response.status in (201, 507), (path, response.status, content)
        return json.loads(content).get("id")

    def deliver_up_to(self, most):
        """Returns whether they all fitted."""
        while len(self.deliveries) < most:
            if self.deliveries and len(self.deliveries) % 100 == 0:
                song = self.add(f"{self.backing}/songs", {"name": "Version"})
                if not song:
                    return False
                self.song = f"/songs/{song}"
            delivery = self.add(f"{self.song}/deliveries", {"name": "Master"})
            if not delivery:
                return False
            self.deliveries.append(f"/deliveries/{delivery}")
        return True

    def check_after(self, restart):
        """One can log in, hear the work and make room."""
        bundle = self.call("GET", f"{self.deliveries[-1]}/bundle", status=200)
        restart()
        self.token = self.call("POST", "/login", LOGIN, 200)["token"]
        assert self.call("GET", f"{self.song}/tracks/t0/audio", status=200) == b"\0\0aa" * self.shape[1]
        assert self.call("GET", f"{self.deliveries[-1]}/bundle", status=200) == bundle
        self.call("DELETE", self.deliveries.pop(), status=204)
